// The outcome letter, laid out to be printed.
import icons { Icon }
import locale
import ../../share/procedure { Standing }
import ../../src/letter { Letter, Outcome }
import ./layout { Shell }
import ./point_card { verdict_class, verdict_text }

view LetterScreen(id: Text) at "/complaints/{id}/letter" in Shell {
  live assembled = await Server.letter.assemble(id)

  <title>"Outcome letter {id}"</title>
  <nav class="row letter-tools">
    <a class="button ghost" href="/complaints/{id}">
      <Icon name={icons.arrow_left}/>"Back to the complaint"
    </a>
    <button class="primary end" on.click={Window.print()}>
      <Icon name={icons.printer}/>"Print"
    </button>
  </nav>
  <div class="letter">
    <div class="row letterhead">
      <p class="eyebrow"><Icon name={icons.scale}/>"The complaints desk"</p>
      <p class="end">"{id} · {locale.moment_date(@assembled.dated, :long)}"</p>
    </div>
    <h1>
      if @assembled.is_final { "Final outcome: " } else { "Outcome so far: " }
      {@assembled.title}
    </h1>
    <p>"Dear {@assembled.member},"</p>
    <p class="opening">{opening(@assembled)}</p>
    for outcome in @assembled.outcomes { <OutcomePassage outcome={outcome}/> }
    <p class="closing">
      if @assembled.is_final {
        "Every point has been accepted or finally decided, so your complaint is closed."
      } else {
        "Your complaint is still open, and this letter will change if there are new findings."
      }
    </p>
    <p>"Yours sincerely," <br/> "The complaints desk"</p>
  </div>
}

fn opening(assembled: Letter) -> Text {
  total = assembled.outcomes.size
  upheld = assembled.outcomes.count(it => it.verdict is :upheld(_))
  made_on = locale.moment_date(assembled.filed_at, :long)
  "On {made_on} you raised {total.with_noun("point", "points")}. We have {tally(upheld, total - upheld)}."
}

fn tally(upheld: Int, rejected: Int) -> Text {
  match (upheld, rejected) {
    (1, 0) => "upheld it"
    (0, 1) => "rejected it"
    (_, 0) => "upheld each of them"
    (0, _) => "rejected each of them"
    else => "upheld {upheld} and rejected {rejected}"
  }
}

expect tally(1, 0) == "upheld it" and tally(0, 1) == "rejected it"
expect tally(2, 0) == "upheld each of them" and tally(1, 2) == "upheld 1 and rejected 2"

view OutcomePassage(outcome: Outcome) {
  <div class="outcome {verdict_class(outcome.verdict)}">
    <h2>"Point {outcome.number}: {verdict_text(outcome.verdict)}"</h2>
    <p class="written"><strong>"You said: "</strong>{outcome.grievance}</p>
    <p class="written"><strong>"You asked: "</strong>{outcome.remedy_sought}</p>
    <p class="written reason"><strong>"We found: "</strong>{outcome.reason}</p>
    if outcome.verdict is :upheld(remedy) {
      <p class="written granted"><strong>"What will be done: "</strong>{remedy}</p>
    }
    <p class="source">
      "Decided by {outcome.handler} at stage {outcome.stage}. {afterword(outcome.standing)}"
    </p>
  </div>
}

table afterword(standing: Standing) -> Str {
  :awaiting_finding => "You have appealed this finding."
  :awaiting_answer  => "You may accept or appeal this finding."
  :accepted         => "You accepted this finding."
  :final            => "This finding is final."
}
