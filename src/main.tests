// These tests run the real main on a simulated machine.
import server/scenarios { CommandResult, run_command, write_file }

const sample_rules: Str = embed "../examples/rules.json"
const sample_case: Str = embed "../examples/missing-parcel.json"

fn with_tool(scene: fn()) {
  scenarios.run(
    main,
    autostart: false,
    files: [("rules", sample_rules), ("case", sample_case)],
    scene,
  )
}

fn refused(message: Str) -> CommandResult {
  CommandResult { exit_code: 1, stderr: "disputes: {message}\n" }
}

test "a case is judged from a file or standard input" with scenarios {
  with_tool(() => {
    case = Case.from_json(sample_case)
    verdict = disputes.judge(Rules.from_json(sample_rules), case)
    expect run_command("--rules rules case")
      == CommandResult { stdout: report.as_text(case.dispute, verdict) }
    expect run_command("--rules rules --json", input: sample_case)
      == CommandResult { stdout: report.as_json(case.dispute, verdict) }
  })
}

test "input that can't be judged exits with 1, and says where" with scenarios {
  with_tool(() => {
    expect run_command("--rules rules", input: sample_case.replace("not_received", "13.1"))
      == refused(`the rules have no reason "13.1"`)
    expect run_command("--rules rules", input: sample_case.replace("parcel-A2", "parcel-A1"))
      == refused(`more than one document has the id "parcel-A1"`)
    expect run_command("--rules rules", input: sample_case.replace("EUR", "euro"))
      == refused(`in the case: "dispute.payment.currency": must be a code such as EUR`)

    write_file("empty", "\{}")
    expect run_command("--rules empty case") == refused(`in the rules: "reasons": is needed`)
  })
}

test "a missing file or option exits with 2" with scenarios {
  with_tool(() => {
    expect run_command("--rules rules x")
      == CommandResult { exit_code: 2, stderr: "disputes: \"x\": no such file or folder\n" }
    expect run_command("case").exit_code == 2
  })
}
