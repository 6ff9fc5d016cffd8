const five = Cluster { size: 5 }

const every_action = """
  0 note amina aphids on the beans
  0 set amina crop maize
  10 read amina notes
  10 read amina crop
  20 change amina crop maize beans
  20 change amina town - Kisumu
  20 profile amina
  20 profile amina town profile crop
  30 crash r4
  30 crash leader
  40 restart r4
  40 restart all
  40 excuse r4 r3 r4
  40 excuse none
  50 split r0 r1
  50 heal
  60 lag r2 40
  60 jitter 3
  60 loss 100
  4294967295 repeat 0
  """

test "every action is written back as it was read" {
  expect parse(every_action, five).map(step_text).join("\n") == every_action
}

test "comments, blank lines and extra spaces are skipped" {
  expect parse("# first\n\n  7  note amina  bed #2 \r\n8 change bao crop - rice", five) == [
    Step { at: 7, action: :ask(:note("amina", "bed #2")) },
    Step { at: 8, action: :ask(:change("bao", "crop", none, "rice")) },
  ]
}

fn problem_with(line: Str) -> Problem? {
  _ = parse("5 heal\n{line}", five) catch bad {
    return if bad.number == 2 { bad.problem } else { none }
  }

  none
}

test problem_with {
  "heal"                           => :bad_time
  "-5 heal"                        => :bad_time
  "4294967296 heal"                => :bad_time
  "4 heal"                         => :out_of_order
  "5"                              => :unknown_action
  "5 note amina"                   => :unknown_action
  "5 set amina crop sweet potato"  => :unknown_action
  "5 crash r5"                     => :unknown_replica
  "5 split r0 1"                   => :unknown_replica
  "5 lag r0 soon"                  => :bad_delay
  "5 loss 101"                     => :bad_percent
  "5 set amina notes none"         => :reserved_field
  "5 change amina crop maize -"    => :reserved_value
  "5 profile"                      => :unknown_action
  "5 profile amina crop notes"     => :reserved_field
  "5 profile amina crop town crop" => :repeated_field
  "5 excuse"                       => :unknown_action
  "5 excuse r4 r5"                 => :unknown_replica
  "5 excuse none r4"               => :unknown_replica
}

type Kind = note | heal | comment | spaces | empty | bad

table Ending | text: Str {
  lf         | "\n"
  cr         | "\r"
  cr_lf      | "\r\n"
}

test "every line is played, refused, blank or a comment, however it ends" (
  lines: List<(Kind, Ending)>,
  has_last_ending: Bool,
) {
  var text = "", steps = List<Step>(), first_bad: Int? = none
  for index, (kind, ending) in lines {
    text.add(match kind {
      :note => "7 note amina bed #{index}"
      :heal => "7 heal"
      :comment => "# 7 heal"
      :spaces => " \t"
      :empty => ""
      :bad => "7 hail"
    })

    if kind is :note {
      steps.push(Step { at: 7, action: :ask(:note("amina", "bed #{index}")) })
    }

    if kind is :heal { steps.push(Step { at: 7, action: :network(:heal) }) }
    if kind is :bad { first_bad = first_bad else (index + 1) }

    // An LF straight after a CR wouldn't end a line of its own.
    if text.ends_with("\r") and ending is :lf { text.add(" ") }
    if index < lines.size - 1 or has_last_ending { text.add(ending.text) }
  }

  if first_bad is some(number) {
    expect parse(text, five) fails BadLine { number, problem: :unknown_action }
  } else {
    expect parse(text, five) == steps
  }
}
