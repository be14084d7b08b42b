#!/usr/bin/env python3
"""Runs the built program on long ledgers, on many small tables, and on the sheet's far corner."""
import csv
import io
import json
import os
import subprocess
import sys
import time

GROUPS = int(os.environ.get("GROUPS", 10_000))

# A total lists every cell that it adds.
csv.field_size_limit(sys.maxsize)


def convert(cells, part):
    export = json.dumps({"sheets": [{"name": "S", "cells": cells}]}, ensure_ascii=False)
    run = subprocess.run(
        [os.environ["PROGRAM"], "--csv", part], input=export, capture_output=True, encoding="utf-8"
    )
    return run.returncode, list(csv.DictReader(io.StringIO(run.stdout))), run.stderr


def column_name(index):
    return (column_name(index // 26 - 1) if index >= 26 else "") + chr(ord("A") + index % 26)


def cells_of(rows):
    return [
        {"at": f"{column_name(index)}{number}", "text": str(text)}
        for number, row in enumerate(rows, 1)
        for index, text in enumerate(row)
    ]


def long_ledger():
    rows = [["港", "品名", "数量", "金額"]]
    for group in range(GROUPS):
        rows += [[f"第{group}港", "鋼材", "１，０００", "0.1"]]
        rows += [["〃", "銅線", 7, "0.25"]] * 8
        rows += [[f"第{group}港計", "", 1056, "2.1"]]
    rows += [["合計", "", 1056 * GROUPS + 1, ""]]

    code, shipments, errors = convert(cells_of(rows), "shipments")
    assert code == 1 and len(shipments) == 9 * GROUPS
    assert sum(int(shipment["数量"]) for shipment in shipments) == 1056 * GROUPS
    assert errors.count("\n") == 1 and "a difference of 1" in errors, errors[:200]


def mixed_units():
    units = [f"梱{number}" for number in range(100)]
    rows = [["品名", "数量", "単位"]]
    for _ in range(GROUPS // 2):
        rows += [["鋼材", 10, "トン"], ["銅線", 7, "kg"]] * 4
        rows += [["小計", 40, "t"], ["小計", 28, "キロ"]]
    rows += [["綿布", 3, unit] for unit in units] + [["小計", 3, unit] for unit in units]
    rows += [["合計", 20 * GROUPS, "トン"], ["合計", 14 * GROUPS + 1, "kg"]]

    code, totals, errors = convert(cells_of(rows), "totals")
    assert code == 1 and errors.count("\n") == 1 and "a difference of 1 " in errors, errors[:200]
    assert [total["status"] for total in totals] == ["agrees"] * (GROUPS + 101) + ["mismatch"]


def lines_for_each_unit():
    """Each 計 is wrong, so every wider level is tried for it too."""
    rows = [["品名", "数量", "単位", "金額"]]
    for _ in range(GROUPS // 2):
        rows += [["鋼材", 10, "トン", 800], ["銅線", 7, "kg", 60]] * 4
        rows += [["計", 40, "t", 3200], ["", 28, "キロ", 241]]
    rows += [["合計", 20 * GROUPS, "トン", 1600 * GROUPS], ["", 14 * GROUPS, "kg", 120 * GROUPS]]

    code, totals, errors = convert(cells_of(rows), "totals")
    assert code == 1 and errors.count("a difference of 1\n") == GROUPS // 2, errors[:200]
    group = ["agrees", "agrees", "agrees", "mismatch"]
    assert [total["status"] for total in totals] == group * (GROUPS // 2) + ["agrees"] * 4


def shared_sections():
    """Two tables share each section and its unit. Each 計 on the left is wrong."""
    rows, names = [["品名", "重量", "", "品名", "重量"]], []
    for group in range(GROUPS // 2):
        names.append({"at": f"A{len(rows) + 1}:E{len(rows) + 1}", "text": f"第{group}便"})
        rows += [[], ["", "単位:kg" if group % 2 else "単位:t"]]
        rows += [["鋼材", 7, "", "銅線", 3]] * 7 + [["計", 50, "", "計", 21]]

    code, totals, errors = convert(cells_of(rows) + names, "totals")
    assert code == 1 and errors.count("a difference of 1\n") == GROUPS // 2, errors[:200]
    assert [total["unit"] for total in totals] == ["t", "kg"] * (GROUPS // 2)


def customers():
    """Each customer's section has its own currency, and each subtotal ends as another word does."""
    rows = [["品名", "金額"]]
    for group in range(GROUPS):
        name = f"第{group}{['商会', '建設', '組合', '田中'][group % 4]}"
        rows += [[f"【{name}】（単位：{'ドル' if group % 2 else '円'}）"]] + [["鋼材", 7]] * 8
        rows += [[f"{name}（計）" if group % 3 == 0 else f"{name}計", 56]]
    rows += [["合計", 56 * GROUPS]]

    code, totals, errors = convert(cells_of(rows), "totals")
    assert code == 1 and errors.count("\n") == 1 and errors.endswith(": 円, ドル\n"), errors[:200]
    assert [total["unit"] for total in totals] == ["円", "ドル"] * (GROUPS // 2) + [""]
    assert all(total["status"] == "agrees" for total in totals)


def taxed_customers():
    """Each customer has freight and a tax, and the last tax is wrong."""
    rows = [["品名", "数量", "金額"]]
    for group in range(GROUPS):
        tax = 601 + (group == GROUPS - 1)
        rows += [["鋼材", 2, 1500]] * 4 + [["うち輸出", 1, 700], ["小計", 8, 6000], ["運賃", "", 5]]
        rows += [["税抜計", 8, 6005], ["消費税(10%)", "", tax], ["税込計", 8, 6005 + tax]]
    taxes = 601 * GROUPS + 1
    rows += [["税抜合計", "", 6005 * GROUPS], ["消費税合計", "", taxes]]
    rows += [["税込合計", "", 6005 * GROUPS + taxes]]

    code, adjustments, errors = convert(cells_of(rows), "adjustments")
    assert code == 1 and errors.count("\n") == 1, errors[:200]
    assert errors.endswith("is 600.5, a difference of 1.5\n") and len(adjustments) == 4 * GROUPS
    assert sum(adjustment["status"] == "agrees" for adjustment in adjustments) == GROUPS - 1


def taxes_after_subtotals():
    """Each tax is on two subtotals, and no total follows it. One customer has half of the groups."""
    rows = [["得意先", "品名", "金額"]]
    for group in range(GROUPS // 2):
        for name in [f"第{group}商事", "山田商事"]:
            rows += [[name, "鋼材", 100 - line] for line in range(8)] + [[f"{name} 計", "", 772]]
        rows += [["", "消費税(10%)", 154]]
    rows += [["税込合計", "", 1698 * (GROUPS // 2) + 1]]

    code, adjustments, errors = convert(cells_of(rows), "adjustments")
    assert code == 1 and errors.count("\n") == 1, errors[:200]
    assert errors.endswith("a difference of 1\n")
    assert [(tax["base"], tax["status"]) for tax in adjustments] == [("1544", "agrees")] * (GROUPS // 2)


def wrong_totals_of_one_customer():
    """Each 計 is wrong, so it's also tried on all of the customer's earlier groups and taxes."""
    group = [["山田商事", "鋼材", 100 - line] for line in range(4)]
    group += [["山田商事 計", "", 395], ["", "消費税(10%)", 39]]
    code, totals, _ = convert(cells_of([["得意先", "品名", "金額"]] + group * GROUPS), "totals")
    assert code == 1 and [total["difference"] for total in totals] == ["1"] * GROUPS


def rounded_summary():
    """Each figure is 7,900 yen, cut off to 千円. Every total is right, and none is its sum."""
    rows = [["単位:千円"], ["品名", "4月", "5月", "合計"]]
    rows += ([["鋼材", 7, 7, 15]] * 9 + [["小計", 71, 71, 142]]) * GROUPS
    rows += [["合計", 711 * GROUPS // 10, 711 * GROUPS // 10, 1422 * GROUPS // 10]]

    code, totals, errors = convert(cells_of(rows), "totals")
    assert code == 0 and [total["status"] for total in totals] == ["rounded"] * (12 * GROUPS + 3)
    assert errors.count("\n") == errors.count(", within rounding\n") == len(totals), errors[:200]


def charges_after_taxes():
    """Each charge is tried as a total, of the others and of what the 税抜 total covers."""
    rows = [["品名", "金額"]] + [["鋼材", 70], ["消費税", 7]] * (2 * GROUPS)
    rows += [["合計(税抜)", 140 * GROUPS]] + [["運賃", 5]] * (2 * GROUPS) + [["合計", 150 * GROUPS]]
    code, totals, _ = convert(cells_of(rows), "totals")
    assert code == 0 and len(totals) == 2


def late_shipments():
    rows = [["品名", "数量"], ["鋼材", 5], ["合計", 5]] + [["銅線", 0]] * (5 * GROUPS)
    code, shipments, errors = convert(cells_of(rows), "shipments")
    assert code == 1 and len(shipments) == 5 * GROUPS + 1
    assert errors.count("below the final total\n") == 5 * GROUPS


def seconds_for_weeks(label, wrong_lines, empty_weeks):
    """Times a year of days, with a total after each week."""
    lines = GROUPS // 20
    rows = [["品名"] + [*"ABCDEFG", label] * 53]
    for line in range(lines):
        week = [line + 1] * 7 + [7 * line + 7 + (line < wrong_lines)]
        rows += [["鋼材"] + week * (53 - empty_weeks) + ([""] * 7 + [0]) * empty_weeks]
    cells = cells_of(rows)

    start = time.monotonic()
    _, totals, errors = convert(cells, "totals")
    seconds = time.monotonic() - start
    assert len(totals) == 53 * lines
    assert errors.count("a difference of 1\n") == (53 - empty_weeks) * wrong_lines
    return seconds


def weekly_totals():
    """A 週計 could cover any run of weeks, but takes about as long as a 小計, which can't."""
    for shape in [(0, 0), (3, 0), (0, 20)]:
        plain, subtotal = (seconds_for_weeks(label, *shape) for label in ["週計", "小計"])
        assert plain < 4 * subtotal + 1, f"{shape}: {plain:.1f} s, against {subtotal:.1f} s"


def weeks_beside_a_price():
    """A price puts each 週計 that goes past a percentage in doubt, and each day is like a code."""
    lines = GROUPS // 20
    rows = [["品名", "単価"] + [*"日月火水木金土", "達成率", "週計"] * 53]
    rows += [["鋼材", 9] + ([3] * 7 + ["5%", 21]) * 53] * lines
    start = time.monotonic()
    code, totals, _ = convert(cells_of(rows), "totals")
    seconds = time.monotonic() - start
    assert code == 0 and [total["sum"] for total in totals] == ["21"] * (53 * lines)
    assert seconds < 6 * seconds_for_weeks("小計", 0, 0) + 1, f"{seconds:.1f} s"


def lines_like_headings():
    """Two lines in three look like headings, and the sections have inner ones by turns."""
    rows = [["品名", 1, 2, 3, "備考"]]
    for group in range(2 * GROUPS):
        rows += [["【国内】(単位:1,000 kg)"], ["■東京"]] if group % 2 else [["【輸出】"]]
        rows += [["鋼材", 5, 7, 40], ["銅線", 1, 2, 3], ["運賃", "一式", "実費", "", "着払運賃"]]
    code, shipments, _ = convert(cells_of(rows), "shipments")
    assert code == 0 and [line["1"] for line in shipments] == ["5", "1"] * (2 * GROUPS)
    assert [line["1 unit"] for line in shipments] == ["", "", "1,000 kg", "1,000 kg"] * GROUPS


def ports_under_days():
    rows = []
    for port in range(GROUPS // 5):
        rows += [[f"第{port}港", *range(1, 8)]] + [["鋼材"] + [port] * 7] * 4
    code, values, _ = convert(cells_of(rows), "rows")
    assert code == 0 and len(values) == 32 * (GROUPS // 5)
    assert [value["heading"] for value in values[::32]] == [row[0] for row in rows[::5]]


def stock_in_currencies():
    """Each page is headed 未着 again, and has a formula, and its own note for two currencies."""
    rows, pages = [], GROUPS // 5
    for page in range(pages):
        rows += [["品名", "未着", "通貨", "金額(A)", "予算額(B)", "運賃(C)", "合計(A+C)"]]
        rows += [[f"【第{page}便】(単位:千円、千ドル)"]]
        rows += [["鋼材", "未着", "JPY", 70, 900, 5, 75], ["銅線", 3, "USD", 8, 900, 1, 9]] * 3
        rows += [["小計", "", "JPY", 210], ["", "", "USD", 24]]
    code, totals, errors = convert(cells_of(rows), "totals")
    assert code == 0 and [total["status"] for total in totals] == ["agrees"] * (8 * pages), errors[:200]
    assert [total["unit"] for total in totals] == ([""] * 6 + ["千円", "千ドル"]) * pages


def many_tables():
    table = [["横浜", "単位:kg"], ["品名", "数量"], ["鋼材", 5], ["合計", 5], []]
    code, totals, _ = convert(cells_of(table * (GROUPS // 5)), "totals")
    assert code == 0 and len(totals) == GROUPS // 5
    assert all(total["status"] == "agrees" and total["unit"] == "kg" for total in totals)


def far_corner():
    texts = {"A1:XFC1": "品名", "XFD1": "数量", "A2:XFC1048576": "鋼材", "XFD2:XFD1048576": "5"}
    code, rows, _ = convert([{"at": at, "text": text} for at, text in texts.items()], "rows")
    assert code == 0 and [row["text"] for row in rows] == ["鋼材", "5"]


long_ledger()
mixed_units()
lines_for_each_unit()
shared_sections()
customers()
taxed_customers()
taxes_after_subtotals()
wrong_totals_of_one_customer()
rounded_summary()
charges_after_taxes()
late_shipments()
weekly_totals()
weeks_beside_a_price()
lines_like_headings()
ports_under_days()
stock_in_currencies()
many_tables()
far_corner()
