#!/usr/bin/env python3
# Checks that code which serves uploads can't act as a technician. Each slip is added to a copy of
# the source, and `stet check` has to refuse that line.
import pathlib
import shutil
import subprocess
import tempfile

PROJECT = pathlib.Path(__file__).resolve().parent.parent

FOR_TECHNICIANS = [
    "alert_states.close_for_good(edit tx, agent, 1)",
    "alert_states.close_repair(edit tx, agent, 1, alert_states.is_open())",
    "access.host_for_technician(edit tx, agent, 1)",
    'tx.all<Int>("select id from {access.all_alerts(agent)}")',
    'tx.all<Int>("select id from {access.all_hosts(agent)}")',
]


def expect_refused(module, agent_type, call, error):
    with tempfile.TemporaryDirectory() as copy:
        shutil.copy(PROJECT / "package.stet", copy)
        for folder in ["src", "saved"]:
            shutil.copytree(PROJECT / folder, pathlib.Path(copy, folder))

        file = pathlib.Path(copy, "src", f"{module}.stet")
        lines = file.read_text().splitlines()
        if call.startswith("alert_states.") and "import ./alert_states" not in lines:
            lines.insert(0, "import ./alert_states")
        lines += ["", f"pub fn slip(edit tx: Tx, agent: access.{agent_type}) {{", f"  _ = {call}", "}"]
        file.write_text("\n".join(lines) + "\n")
        check = subprocess.run(["stet", "check"], cwd=copy, stdout=subprocess.PIPE, stderr=subprocess.STDOUT, text=True)

    at_slip = [line for line in check.stdout.splitlines() if line.startswith(f"src/{module}.stet:{len(lines) - 1}:")]
    assert check.returncode == 1 and any(f"error: {error}:" in line for line in at_slip), (module, agent_type, call, check.stdout)


for module in ["uploads", "tracking"]:
    for call in FOR_TECHNICIANS:
        expect_refused(module, "Agent", call, "type-mismatch")

        # A handler under `for_agents` is given an agent even if it asks for a Technician.
        expect_refused(module, "Technician", call, "over-limits")
