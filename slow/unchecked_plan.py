#!/usr/bin/env python3
"""Adds routes that save unchecked plans to copies of the project, and expects `stet prove` to
refuse each of them. It can take minutes, so run it by hand after changing how plans are stored."""
import pathlib
import shutil
import subprocess
import tempfile

PROJECT = pathlib.Path(__file__).resolve().parent.parent

# The route is a module of its own, so that it needs nothing from another file's imports.
ROUTE = """import error
import server/http { Request, Response, SignedIn }
import server/verbs { Verbs }
import ./access
import ./input { PathName }
import ./plan
import ./plan_writes { store_plan }
import ./state { database }
import ./voyage_form { VoyageForm }

pub fn add_routes(edit router: http.Router<Text>) {
  router.write("PUT /ships/:ship_name*/draft", draft)
}

fn draft(caller: SignedIn<Text>, request: Request, ship_name: PathName, form: VoyageForm) -> Response {
  ship = error.found(database.state().ships.get(ship_name.text))
  made = error.found(plan.make(ship.hull, form.to_voyage()))
  database.write(request, caller, (state, tx) => {
    CHANGE
    http.empty(204)
  })
}
"""

MAKE = "pub fn make(hull: Hull, voyage: Voyage) -> "
PLAN = MAKE + "Plan? { Plan { hull, voyage } }"
STORE = '_ = store_plan(edit state, tx, ship_name.text, "draft", ship, made, :absent)'
REPLACE = """var saved = error.found(state.plans.get((ship_name.text, "draft")))
    access.permit_plan_change(tx, saved.author)
    if state.ships.get(ship_name.text)?.hull != made.hull { fail error.conflict() }
    saved.plan = made
    state.plans.put((ship_name.text, "draft"), saved)"""

# What's added to src/plan.stet, the route's change to the store, and what the refusal mentions.
UNCHECKED = [
    (PLAN, STORE, "Accepted"),
    (MAKE + "Accepted? { Accepted { plan: Plan { hull, voyage } } }", STORE, "Fails in `make`"),
    (PLAN, REPLACE, "keeps_plans_standing"),
]


def add_line(file, line, after):
    lines = file.read_text().split("\n")
    lines.insert(lines.index(after) + 1, line)
    file.write_text("\n".join(lines))


def prove_with(function, change):
    with tempfile.TemporaryDirectory() as folder:
        copy = pathlib.Path(folder)
        shutil.copy(PROJECT / "package.stet", copy)
        for part in ("src", "saved", "proofs"):
            shutil.copytree(PROJECT / part, copy / part)

        plan, main = copy / "src/plan.stet", copy / "src/main.stet"
        plan.write_text(f"{plan.read_text()}\n{function}\n")
        (copy / "src/drafts.stet").write_text(ROUTE.replace("CHANGE", change))
        add_line(main, "import ./drafts", after="import ./plans")
        add_line(main, "  drafts.add_routes(edit router)", after="  plans.add_routes(edit router)")
        return subprocess.run(["stet", "prove"], cwd=copy, text=True,
                              stdout=subprocess.PIPE, stderr=subprocess.STDOUT)


verdict = prove_with(MAKE + "Accepted? { accept(hull, voyage) }", STORE)
assert verdict.returncode == 0, f"a route that checks its plan was refused:\n{verdict.stdout}"

for function, change, reason in UNCHECKED:
    verdict = prove_with(function, change)
    print(verdict.stdout)
    assert verdict.returncode != 0, f"this was let through:\n{function}\n{change}"
    assert reason in verdict.stdout, "it was refused for another reason"
