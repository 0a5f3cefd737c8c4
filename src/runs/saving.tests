// Where the table and the proof sheet go, and what happens if they can't.
// The scripts in test/ try links and redirection.
import server/scenarios { CommandResult, read_file, run_command, write_file }
import ../helpers { d_caron_font, d_caron_rules }
import ../main { in_each_format, refusal, with_tool, write_inputs }
import ./fonts { collision_rules, tall_letters_font, tight_lock_report, tiny_font, tiny_rules }

test "space prints the table, or saves it" with scenarios {
  with_tool(() => {
    text = "em 100\nfirst l ¹\nsecond l ¹\npair ¹ ¹ 10\n"
    summary = "glyphs: 2, classes: 1 by 1, class pairs: 0, exceptions: 1\n"
    expect run_command("space font rules") == CommandResult { stdout: text, stderr: summary }
    expect run_command("space font rules --table out") == CommandResult { stderr: summary }
    expect read_file("out") == text
  })
}

test "space saves a proof sheet if it's asked to" with scenarios {
  with_tool(() => {
    expect run_command("space font rules --proof proof.svg").stdout.ends_with("pair ¹ ¹ 10\n")
    expect read_file("proof.svg") is some(svg) and svg.contains(">¹ ¹ +10<")
    expect run_command("space font rules --proof proof.svg --proof-pairs 0").exit_code == 0
    expect read_file("proof.svg") is some(short) and not short.contains(">¹ ¹ +10<")
  })
}

test "an input is never overwritten, and a failed save is reported" with scenarios {
  with_tool(() => {
    command = in_each_format()
    input = each("font", "rules")
    option = each("--table", "--proof")
    expect run_command("{command} {option} ./{input}")
      == refusal(2, "./{input} would overwrite {input}")
    expect run_command("{command} --table out --proof ./out")
      == refusal(2, "./out would overwrite out")
    expect read_file("font") == tiny_font and read_file("rules") == tiny_rules
    expect run_command("{command} {option} no/out").exit_code == 3
  })
}

test "the table can't be saved over the rules, under another spelling of their name"
    with scenarios {
  with_tool(() => {
    write_inputs(d_caron_font(scale: 10), d_caron_rules(scale: 10))
    expect run_command("space font rules --table ./rules")
      == refusal(2, "./rules would overwrite rules")
    expect read_file("rules") == d_caron_rules(scale: 10)
  })
}

test "the table stays if the proof sheet can't be saved" with scenarios {
  with_tool(() => {
    command = in_each_format()
    expect run_command("{command} --table out --proof no/proof.svg").exit_code == 3
    expect read_file("out") == run_command(command).stdout
  })
}

test "a table comes with its warnings if the proof sheet can't be saved" with scenarios {
  with_tool(() => {
    write_inputs(tall_letters_font, "{collision_rules}lock ď b 70")
    outcome = run_command("{in_each_format()} {each("--table out ", "")}--proof missing/a.svg")
    expect outcome.exit_code == 3
    expect outcome.stderr
      == "{tight_lock_report}accent-spacing: \"missing/a.svg\": no such file or folder\n"
  })
}

test "wherever the disk fails, the warnings are given just if the table is there" with scenarios {
  with_tool(() => {
    write_inputs(tall_letters_font, "{collision_rules}lock ď b 70")
    command = in_each_format()
    text = run_command(command).stdout
    if each(false, true) { write_file("out", "old table") }

    changes = each(0..16)
    scenarios.main_host().edit_disk(disk => { disk.failing_changes = [changes] })
    outcome = run_command("{command} --table out --proof proof.svg")
    given = if read_file("out") == text { tight_lock_report } else { "" }
    expect outcome.stderr.strip_prefix(given) is some(rest)
      and if outcome.exit_code == 0 { rest == "" } else { rest.starts_with("accent-spacing: ") }
  })
}
