# The largest sheets that the limits allow.
import csv
from concurrent.futures import ThreadPoolExecutor

from .server import add_pinned_model, call


def check_widest_sheet(firm):
    """Each name has 100 characters of four bytes, and several people download it at once."""
    wide = "\N{ROBOT FACE}" * 100
    joints = [chr(0x20000 + i) + wide[1:] for i in range(100)]
    model_id = add_pinned_model(firm, wide, joints)
    call(firm.token, "PUT", f"{firm.path}/cells/{firm.cell_id}", {"customer": wide, "name": wide}, 204)
    firm.submit(model_id, [dict.fromkeys(joints, n + 1) for n in range(100)], label=wide)
    with ThreadPoolExecutor(3) as pool:
        for sheet in pool.map(firm.get, ["/violations.csv?limit=10000"] * 3):
            assert [row["label"] for row in csv.DictReader(sheet.splitlines())] == [wide] * 10_000
