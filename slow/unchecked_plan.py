#!/usr/bin/env python3
"""Adds routes that save unchecked plans to a copy of the project, and expects `stet prove` to
refuse each of them. It takes a few minutes, so run it by hand after changing src/state.stet."""
import pathlib
import shutil
import subprocess
import tempfile

PROJECT = pathlib.Path(__file__).resolve().parent.parent

ROUTE = """
fn draft(caller: SignedIn<Text>, request: Request, ship_name: PathName, form: VoyageForm) -> Response {
  ship = error.found(database.state().ships.get(ship_name.text))
  voyage = form.to_voyage()
  database.write(request, caller, (state, tx) => {
    CHANGE
    http.empty(204)
  })
}
"""

# Each edit has a function for src/plan.stet, and the route's change to the store.
CHECKED = ("", """_ = store_plan(edit state, tx, ship_name.text, "draft", ship,
      error.found(plan.accept(ship.hull, voyage)))""")

UNCHECKED = {
    "a second way to make a Plan": (
        "pub fn unchecked(hull: Hull, voyage: Voyage) -> Plan { Plan { hull, voyage } }",
        """_ = store_plan(edit state, tx, ship_name.text, "draft", ship,
      plan.unchecked(ship.hull, voyage))"""),
    "an edit of a stored Plan, without store_plan": (
        "pub fn Plan.restow(edit self, voyage: Voyage) { @voyage = voyage }",
        """var saved = error.found(state.plans.get((ship_name.text, "draft")))
    access.permit_plan_change(tx, saved.author)
    _ = ship
    saved.plan.restow(voyage)
    state.plans.put((ship_name.text, "draft"), saved)"""),
}


def prove_with(function, change):
    with tempfile.TemporaryDirectory() as folder:
        copy = pathlib.Path(folder)
        shutil.copy(PROJECT / "package.stet", copy)
        for part in ("src", "saved", "proofs"):
            shutil.copytree(PROJECT / part, copy / part)

        plan, plans = copy / "src/plan.stet", copy / "src/plans.stet"
        plan.write_text(f"{plan.read_text()}\n{function}\n")
        routes = "pub fn add_routes(edit router: http.Router<Text>) {\n"
        added = routes + '  router.write("PUT /ships/:ship_name*/draft", draft)\n'
        assert routes in plans.read_text()
        plans.write_text(plans.read_text().replace(routes, added) + ROUTE.replace("CHANGE", change))

        subprocess.run(["stet", "check", "--fix"], cwd=copy, check=True)
        return subprocess.run(["stet", "prove"], cwd=copy, text=True,
                              stdout=subprocess.PIPE, stderr=subprocess.STDOUT)


verdict = prove_with(*CHECKED)
assert verdict.returncode == 0, f"a route that checks its plan was refused:\n{verdict.stdout}"

for name, edit in UNCHECKED.items():
    verdict = prove_with(*edit)
    print(verdict.stdout)
    assert verdict.returncode != 0, f"{name} was let through"
    assert "keeps_plans_standing" in verdict.stdout, f"{name} was refused for another reason"
