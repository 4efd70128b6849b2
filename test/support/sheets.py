# The largest sheets that the limits allow.
import csv
from concurrent.futures import ThreadPoolExecutor

from .server import add_pinned_model, call

# Each name has 100 characters of four bytes.
WIDE = "\N{ROBOT FACE}" * 100
WIDE_JOINTS = [chr(0x20000 + i) + WIDE[1:] for i in range(100)]


def teach_widest(firm, margins, **details):
    """Submits a pose for each margin, with the widest names and all 100 joints that far past their limit."""
    model_id = add_pinned_model(firm, WIDE, WIDE_JOINTS)
    call(firm.token, "PUT", f"{firm.path}/cells/{firm.cell_id}", {"customer": WIDE, "name": WIDE}, 204)
    return firm.submit(model_id, [dict.fromkeys(WIDE_JOINTS, margin) for margin in margins], label=WIDE, **details)


def longest_sheets(firm, query=""):
    """Three people download the longest sheet at once. Returns the rows that each of them gets."""
    with ThreadPoolExecutor(3) as pool:
        sheets = pool.map(firm.get, [f"/violations.csv?limit=10000&{query}"] * 3)
        return [csv.DictReader(sheet.splitlines()) for sheet in sheets]


def check_widest_sheet(firm):
    teach_widest(firm, range(1, 101))
    for rows in longest_sheets(firm):
        assert [row["label"] for row in rows] == [WIDE] * 10_000
