// Tests of the command line and the file of approvals. The other tests of the whole command are in
// command/, with a file for each subject.
import server/scenarios { Peers, peer_address, run_command, write_file }
import ./approval { parse_approval }
import ./command/examples { misread }
import ./command/printed { approvals_in }
import ./fake_projects { FakeProjects }

with scenarios

// Lets a test run the real main against two fake projects, on a simulated network. The date is
// 2027-03-01.
pub fn with_projects(scene: fn()) {
  settings: [Str] = [
    "HOME_PROJECT_URL={peer_address("north")}",
    "PARTNER_PROJECT_URL={peer_address("south")}",
  ]
  scenarios.run(main, autostart: false, settings: settings, scene)
}

// ## The command line

test "a bad command line or a missing address is refused before any search"
    with Peers = FakeProjects {} {
  with_projects(() => {
    (arguments, message) = each(
      ("", "TAG"),
      ("A1 'AB12?4'", "isn't a tag number"),
      ("A1 --approve B8=B3", "must look like"),
      ("A1 --approvals missing", "no such file"),
      ("PARTNER_PROJECT_URL= A1", "PARTNER_PROJECT_URL"),
    )
    run = run_command(arguments)
    expect run.exit_code == 2 and run.stderr.contains(message) and Peers.asked.is_empty()
  })
}

test "the numbers and the approvals are checked before the servers' addresses are read" {
  scenarios.run(main, autostart: false, () => {
    write_file("approved.txt", "\u{feff}north/1:b-284=B 234\n\n   north/2:A100=A100   # cancelled")
    write_file("more.txt", "north/4:not-a-copy\n")
    (arguments, message) = each(
      ("A100 'AB12?4'", "isn't a tag number"),
      ("A100 --approvals approved.txt --approvals more.txt", "twice"),
      ("A100 --approve north/1:flipper:A100:none=FL", "north/1:flipper:A100:none=FL"),
      ("'a-1 00' --approvals approved.txt", "HOME_PROJECT_URL"),
    )
    run = run_command(arguments)
    expect run.exit_code == 2 and run.stdout == "" and run.stderr.contains(message)
  })
}

test "a placeholder from the user is refused before any search" with Peers = FakeProjects {} {
  with_projects(() => {
    write_file("approved.txt", "north/1:B284=B234\nnorth/2:0=B234  # the sheet has it\n")
    (arguments, place) = each(
      ("A100 000", "000"),
      ("No-Tag", "No-Tag"),
      ("A100 n/a", "n/a"),
      ("A100 --approve north/1:B234=none", "--approve"),
      ("A100 --approve north/1:N/A=B234", "--approve"),
      ("A100 --approvals approved.txt", "line 2"),
    )
    run = run_command(arguments)
    expect run.exit_code == 2 and run.stdout == "" and Peers.asked.is_empty()
    expect run.stderr.contains("placeholder") and run.stderr.contains(place)
  })
}

test "any other month, or a second one, is refused before the servers' addresses are read" {
  scenarios.run(main, autostart: false, () => {
    (month, message) = each(
      (each("13", "0", "-1", "1.5", "July", "99999999999999999999", "''", ""), "--seasons"),
      ("1 --seasons {each(1, 10)}", "--seasons"),
      ("12", "HOME_PROJECT_URL"),
    )
    run = run_command("A100 --seasons {month}")
    expect run.exit_code == 2 and run.stdout == "" and run.stderr.contains(message)
  })
}

test "the help shows every form of approval" with Peers = FakeProjects {} {
  with_projects(() => {
    forms = run_command("--help").stdout.words().filter(word => word.contains("/"))
    expect forms.map(form => parse_approval(form)).size == 8
  })
}

test "the help shows --seasons" with Peers = FakeProjects {} {
  with_projects(() => {
    expect run_command("--help").stdout.contains("--seasons MONTH")
  })
}

// ## Reading approvals

test "every form of approval is read before the servers' addresses are" {
  scenarios.run(main, autostart: false, () => {
    write_file(
      "approved.txt",
      """
        north/1:night:2019-07-02=2019-07-01
        north/1:activity:nest=crawl
        north/1:shell:140.5=104.5
        north/1:flipper:a-100:FL=none
        north/1:event:A100:applied=seen
        south/7:copy-of:north/1
        north/4:not-a-copy  # two turtles that night
        north/4:A100=A700
        """,
    )
    run = run_command("A100 --approvals approved.txt")
    expect run.exit_code == 2 and run.stdout == "" and run.stderr.contains("HOME_PROJECT_URL")
  })
}

test "a mistake in an approval is quoted before any search, with its line"
    with Peers = FakeProjects {} {
  with_projects(() => {
    text = each(
      "north/1:species:green=hawksbill",
      "north/1:night:2019-03-01=2019-02-29",
      "north/1:flipper:A100:FL=left",
      "south/7:copy-of:south/7",
      "north/1",
    )
    write_file("approved.txt", "north/1:shell:140.5=none\n\n{text}  # from the sheet\n")
    (option, place) =
      each(("--approve {text}", "--approve"), ("--approvals approved.txt", "line 3"))
    run = run_command("A100 {option}")
    expect run.exit_code == 2 and run.stdout == "" and Peers.asked.is_empty()
    expect run.stderr.contains("\"{text}\"") and run.stderr.contains(place)
  })
}

test "a mistaken approval is refused before the servers' addresses are read" {
  scenarios.run(main, autostart: false, () => {
    write_file("approved.txt", "south/7:copy-of:north/2\nnorth/2:B284\n")
    (option, message) = each(
      ("--approve north/2:shell:140=301", "north/2:shell:140=301"),
      ("--approve north/2:flipper:NONE:FR=FL", "placeholder"),
      ("--approve north/2:event:A100:applied=none", "north/2:event:A100:applied=none"),
      ("--approvals approved.txt", "line 2"),
    )
    run = run_command("A100 {option}")
    expect run.exit_code == 2 and run.stdout == "" and run.stderr.contains(message)
  })
}

// ## The file of approvals

test "a second file of approvals is refused, and doesn't push out the first"
    with Peers = FakeProjects { records: misread() } {
  with_projects(() => {
    write_file("approved", "north/1:B284=B234\n")
    write_file("more", "")
    run = run_command("A100 --approvals approved --approvals more")
    expect run.exit_code == 2 and run.stderr.contains("--approvals was given twice")
  })
}

test "a mistake in the file of approvals is refused by its line" with Peers = FakeProjects {} {
  with_projects(() => {
    write_file("approved", "north/1:B284=B234\nB284=B234\n")
    run = run_command("A100 --approvals approved")
    expect run.exit_code == 2 and run.stderr.contains("line 2")
  })
}

test "a bare carriage return ends a line of the approvals"
    with Peers = FakeProjects { records: misread() } {
  with_projects(() => {
    write_file("approved", "# checked\rnorth/1:B284=B234\r")
    expect approvals_in(run_command("A100 --approvals approved").stdout)
      == ["- B284 on north/1 was taken as B234 (Turtle 1)."]
  })
}

test "a bare carriage return counts towards a mistake's line" {
  scenarios.run(main, autostart: false, () => {
    (text, message) = each(
      ("# checked\rnorth/1:B284\r", "line 2"),
      ("north/1:night:2019-07-02=2019-07-01\rnorth/1:activity:nest=crawl\r", "HOME_PROJECT_URL"),
      ("# checked\r\nnorth/1:B284=B234  # the sheet has it\r\rnorth/2:B284\n", "line 4"),
      ("# checked\rnorth/1:B284=B234\rnorth/2:B284=NONE\r", "placeholder"),
    )
    write_file("approved.txt", text)
    run = run_command("A100 --approvals approved.txt")
    expect run.exit_code == 2 and run.stdout == "" and run.stderr.contains(message)
  })
}
