// These tests run the real main on a simulated machine.
import server/scenarios { CommandResult, run_command, write_file }

const survey_rows: Str = embed "../examples/survey.csv"
const choice_rows: Str = embed "../examples/choices.csv"
const questionnaire: Str = embed "../examples/questionnaire.txt"

fn with_tool(scene: fn()) {
  scenarios.run(
    main,
    autostart: false,
    files: [("survey.csv", survey_rows), ("choices.csv", choice_rows)],
    scene,
  )
}

test "the example is printed" with scenarios {
  with_tool(() => {
    expect run_command("print survey.csv choices.csv") == CommandResult { stdout: questionnaire }
  })
}

test "a question that's never asked is jumped over, with a warning" with scenarios {
  with_tool(() => {
    write_file("s.csv", "type,name,relevant\ntext,a,false()\ninteger,b,\ntext,c,$\{b} = 0.5\n")
    result = run_command("print s.csv")
    expect result.exit_code == 0
    expect result.stderr.lines() == [
      "paperskips: warning: survey, row 4: no answer to b matches '0.5'",
      "paperskips: warning: question 1 is never asked",
      "paperskips: warning: question 3 is never asked",
    ]
    expect result.stdout.contains(
      "Start: go to 2\n\n   1. a [a] (optional)\n      (No route leads here.)\n"
    )
    expect result.stdout.contains("____\n      Then go to END\n")
  })
}

test "bad input prints no questionnaire" with scenarios {
  with_tool(() => {
    expect run_command("print survey.csv") == CommandResult {
      exit_code: 2,
      stderr: "paperskips: survey, row 3: there are no choices in a list called yes_no\n",
    }

    expect run_command("print nothing.csv") == CommandResult {
      exit_code: 2,
      stderr: "paperskips: \"nothing.csv\": no such file or folder\n",
    }

    expect run_command("").exit_code == 2
  })
}
