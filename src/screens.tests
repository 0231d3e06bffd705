// What has to be true on every screen.
import calls { Seen }
import test_tabs { BrowserTab, css }
import server/scenarios
import ./answers { Survey, answer, small_survey }
import ./decisions { deciding }
import ./features { prompt_of, rename_feature }
import ./main { play }
import ./people { invited }
import ./departments { add_department, rename_department }
import ./results
import ./tables { sheet_on }

const main_links = "nav[aria-label=Main] a"

// The screens that this tab's navigation offers, and those that are reached from them.
pub fn screens_for(tab: BrowserTab, feature_id: Str) -> List<Text> {
  var addresses: List<Text> = ["/account", "/answer/{feature_id}"]
  for label in tab.texts(css(main_links)) {
    tab.click(css(main_links, text: label))
    expect tab.texts(css("{main_links}[aria-current=page]")) == [label]
    addresses.push(tab.address())
  }

  if addresses.has("/results") { addresses.push("/results/{feature_id}") }
  addresses
}

test "an engineer gets back to their answers by the navigation" with scenarios, test_tabs {
  play(() => {
    tab = small_survey().ann.open_tab("/decisions")
    tab.click(css("nav a", text: "Answers"))
    expect tab.address() == "/" and tab.is_visible("You've answered 0 of 1")
  })
}

test "every link has an address, and each in the navigation opens its own screen"
    with scenarios, test_tabs {
  play(() => {
    survey = small_survey()
    answer(survey.ann, survey.cache, :pleased, :unhappy)
    tab = each(copy survey.ann, invited("pat", :team).0, copy survey.lead).open_tab("/account")
    for address in screens_for(tab, survey.cache) {
      tab.visit(address)
      expect tab.texts(css("a:not([href])")) == []
      expect tab.count(css(".problem")) == 0
    }
  })
}

const readings = ":is(.reading, .tile, .bar, .missed)"

// Each place on the screen that puts a reading beside this feature's name: the whole screen if it's
// about that feature, and otherwise each row or card.
fn readings_of(tab: BrowserTab, name: Str) -> List<Text> {
  place = if tab.texts(css("h1")) == [name] { "main" } else { "main :is(li, tr, article)" }
  tab.texts(css("{place}:has({readings})", showing: name))
}

fn warns_of_rewording(text: Str) -> Bool {
  text.lower_ascii().contains("reworded") or text.contains("The wording has changed")
}

test "a reading comes with a warning just when it rests on an earlier wording"
    with scenarios, test_tabs {
  play(() => {
    survey = small_survey()
    (lead, cache, is_outdated) = (survey.lead, survey.cache, each(true, false))
    lead.send(Server.departments.choose(survey.web))
    answer(lead, cache, :pleased, :unhappy)
    rename_feature(lead, cache, "Sign-off")
    if not is_outdated { answer(lead, cache, :pleased, :unhappy) }
    if each(true, false) { lead.send(deciding(lead, cache, :provide)) }

    // The lead is also the answer's author, and so has every screen that shows it.
    tab = lead.open_tab("/account")
    var shown = List<Text>()
    for address in screens_for(tab, cache) {
      tab.visit(address)
      shown.extend(readings_of(tab, "Sign-off"))
    }

    expect shown.size == 6
    expect shown.filter(text => warns_of_rewording(text) != is_outdated) == []

    tab.visit("/results")
    expect warns_of_rewording(sheet_on(tab)[0]) == is_outdated
  })
}

type Unit = first | second | third
type Event = move(Unit) | rename(Unit) | decide_or_reopen | save_again
type Events = List<Event> where it.size <= 6

// Puts Ann's answer about Cache through these events, beginning with a decision.
fn survey_after(events: [Event]) -> Survey {
  survey = small_survey()
  Survey { lead, web, cache, ann } = copy survey
  ids = [web, add_department(lead, "Data"), add_department(lead, "Mobile")]
  answer(ann, cache, :pleased, :unhappy)
  lead.send(deciding(lead, cache, :provide))
  for step, event in events {
    prompt = prompt_of(lead, cache)
    match event {
      :move(unit) => ann.send(Server.departments.choose(ids[Int(unit)]))
      :rename(unit) => rename_department(lead, ids[Int(unit)], "Unit {step}")
      :decide_or_reopen if prompt.decision is none => lead.send(deciding(lead, cache, :provide))
      :decide_or_reopen => lead.send(Server.decisions.reopen(Seen.of(prompt)))
      :save_again => if prompt.decision is none { answer(ann, cache, :pleased, :unhappy) }
    }
  }

  survey
}

test "my reading names the department that the lead counts it in, just when that isn't mine" (
  events: Events,
) with scenarios, test_tabs {
  set_time_limit(5m)
  play(() => {
    Survey { lead, cache, ann, .. } = survey_after(events)
    counted = lead.send(Server.results.of_feature(cache)).departments
        .first_where(it => it.tally.both == 1)
      else panic("her answer counts somewhere")
    is_elsewhere = ann.send(Server.departments.mine())?.id != counted.id

    tab = ann.open_tab("/account")
    var shown = List<Text>()
    for address in screens_for(tab, cache) {
      tab.visit(address)
      shown.extend(readings_of(tab, "Cache"))
    }

    expect shown.size == 2
    for text in shown {
      expect text.contains("Counted in") == is_elsewhere
      expect text.contains("Counted in {counted.name}") == is_elsewhere
    }
  })
}
