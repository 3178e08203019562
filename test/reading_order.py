#!/usr/bin/env python3
"""Checks the order in which Chromium draws a name, and the words and figures around it."""
from built_server import PASSWORD, Person, add_relative, answer_all, running_server
from chromium import open_tab

SCAFFOLDING, ROOF, KITCHEN, WALLS, LOFT = range(1, 6)
HEBREW, ARABIC = "פיגום", "سقالة"


def farm(builder):
    house = builder.call("houses/start", settings=dict(name="Hill Farm", budget=17_000))
    for details in [
        dict(title="Scaffolding", cost=3_000, kind="preparation"),
        dict(title="Roof", cost=15_000, needs=[SCAFFOLDING]),
        dict(title="Kitchen", cost=14_000),
        dict(title="Walls", cost=5_000, needs=[SCAFFOLDING]),
        dict(title="Loft", cost=9_000, needs=[ROOF]),
    ]:
        builder.call("jobs/add", house_id=house, details=details)
    for name, taste in dict(
        ann=[ROOF, WALLS, LOFT, KITCHEN], cy=[KITCHEN, WALLS, ROOF, LOFT], di=[ROOF, KITCHEN, LOFT, WALLS]
    ).items():
        answer_all(add_relative(builder, house, name), house, taste)
    return house


def rename(builder, house, id, title):
    [job] = [it for it in builder.call("jobs/list", house_id=house)["jobs"] if it["id"] == id]
    was = {field: value for field, value in job.items() if field != "id"}
    builder.call("jobs/update", house_id=house, id=id, change=dict(was=was, now={**was, "title": title}))


def expect(drawn, wanted):
    assert drawn == wanted, f"drawn as {drawn!a}, and not as {wanted!a}"


def check_people(tab, admin):
    Person("Ed Smith", "ed.smith@example.com")
    Person("Ed Smith \u202e", "moc.elpmaxe@htims.de")
    tab.visit(admin, "/people")
    rows = [row.split("\n")[0] for row in tab.drawn("li > div") if "Ed Smith" in row]
    expect(sorted(rows), ["Ed Smith (ed.smith@example.com)", "Ed Smith (moc.elpmaxe@htims.de)"])


def check_plan(tab, builder, house, name, drawn_name):
    rename(builder, house, SCAFFOLDING, name)
    tab.visit(builder, f"/houses/{house}")
    for medium in ["screen", "print"]:
        tab.send("Emulation.setEmulatedMedia", media=medium)
        roof, _, walls, _ = tab.drawn(".ranking .reason")
        expect(roof, f"Includes {drawn_name} (£3,000). £1,000 short when its turn came.")
        expect(walls, f"Includes {drawn_name} (£3,000). £5,000 short when its turn came.")
        expect(tab.drawn(".ranking .points"), ["14 points", "10 points", "8 points", "4 points"])


with running_server(ADMIN_EMAIL="admin@example.com", ADMIN_PASSWORD=PASSWORD), open_tab() as tab:
    check_people(tab, Person("admin", is_new=False))
    builder = Person("bob")
    house = farm(builder)
    rename(builder, house, KITCHEN, "Kitchen\u202e")
    for name in [HEBREW, ARABIC]:
        check_plan(tab, builder, house, name, name[::-1])

    # Each of these would get out of a <bdi>.
    for name in [f"\u2069{HEBREW}", f"\u2069\u202e{HEBREW}", f"{HEBREW}\u2067"]:
        check_plan(tab, builder, house, name, HEBREW[::-1])
    for paragraph_end in "\n\x85\u2029":
        check_plan(tab, builder, house, f"א{paragraph_end}ב", "ב א")
