// Withdrawing all my answers at once.
import calls { Seen }
import server/scenarios { TestClient, kill, start }
import ../share/tally { Tally }
import ./answers { SavedReply, Survey, Withdrawal, answer, reply_of, saved_reply, small_survey }
import ./decisions { deciding }
import ./departments { add_department, engineer_in }
import ./features { add_feature, prompt_of, rename_feature }
import ./main { play }
import ./people { invited }
import ./results { tallies }
import ./rounds { answered_survey, round_1_has_closed, start_round }

// The call that a page would make, if it asked now and the engineer agreed.
pub fn withdrawing_all(engineer: TestClient) -> calls.ExportCall<Int> {
  Server.answers.withdraw_all(Seen.of(engineer.send(Server.answers.withdrawable())))
}

// The names of the open features that they've answered about.
pub fn answered_by(engineer: TestClient) -> List<Text> {
  questions = engineer.send(Server.answers.questions())
  questions.filter(it => it.reply is not none).map(it => it.prompt.wording.name)
}

const edited_since =
  "You've given, changed or withdrawn an answer since you were asked, so nothing was withdrawn."

const decided_since = "A feature that you answered has been decided or reopened since you were asked, so nothing was withdrawn."

test "nobody withdraws another's answers, even by sending the very call that would" with scenarios {
  play(() => {
    Survey { lead, web, cache, ann } = answered_survey()
    anns = withdrawing_all(ann)
    other = each(engineer_in(web, "bo"), invited("pat", :team).0, copy lead)
    expect other.send(anns) fails e and e.code == "changed_elsewhere"

    // With an answer like hers, it's the call that withdraws their own.
    other.send(Server.departments.choose(web))
    answer(other, cache, :pleased, :indifferent)
    expect other.send(anns) == 1
    expect answered_by(other) == [] and answered_by(ann) == ["Cache"]
    expect ann.send(anns) == 1
  })
}

test "answers on decided features and in closed rounds stay, and aren't among those asked about"
    with scenarios {
  play(() => {
    Survey { lead, cache, ann, .. } = answered_survey()
    queue = add_feature(lead, "Queue")
    start_round(lead, "Autumn")
    for id in [copy cache, copy queue] { answer(ann, id, :pleased, :unhappy, comment: "Vital") }
    lead.send(deciding(lead, queue, :provide))
    closed = lead.send(Server.results.report(1))

    // A hand-written request can't add the decided one, or name the closed round.
    asked = ann.send(Server.answers.withdrawable())
    expect asked.feature_ids == [cache]
    both = Withdrawal { ..asked, feature_ids: [cache, queue] }
    expect ann.send(Server.answers.withdraw_all(Seen.of(both))) fails e
      and e.message == decided_since
    expect ann.send(Server.answers.withdraw_all(Seen.of(Withdrawal { ..asked, round: 1 }))) fails e
      and e.message == round_1_has_closed

    expect ann.send(withdrawing_all(ann)) == 1
    expect tallies(lead, cache) == [Tally {}] and tallies(lead, queue) == [Tally { both: 1 }]
    expect lead.send(Server.results.report(1)) == closed
  })
}

type Meanwhile =
  | withdraws_one
  | changes_a_comment
  | changes_and_changes_back
  | withdraws_and_gives_again
  | gives_and_withdraws
  | one_is_decided
  | one_is_reopened
  | one_is_decided_and_one_reopened
  | round_closes

fn withdraw_one(engineer: TestClient, feature_id: Str) {
  reply = saved_reply(engineer, feature_id) else panic("there's no such answer")
  engineer.send(Server.answers.withdraw(Seen.of(SavedReply { round: 1, feature_id, reply })))
}

test "whatever changes the answers that I was asked about, none goes and I'm told why"
    with scenarios {
  play(() => {
    Survey { lead, cache, ann, .. } = answered_survey()
    [docs, farm, queue] =
      ["Docs", "Farm", "Queue"].map(name => add_feature(lead, name)) else panic("there are three")
    for id in [copy docs, copy farm] { answer(ann, id, :pleased, :indifferent) }
    lead.send(deciding(lead, docs, :provide))
    reopening = Server.decisions.reopen(Seen.of(prompt_of(lead, docs)))
    (agreed, meanwhile) = (withdrawing_all(ann), each(Meanwhile.all))
    match meanwhile {
      :withdraws_one => withdraw_one(ann, cache)
      :changes_a_comment => answer(ann, cache, :pleased, :indifferent, comment: "Handy")
      :changes_and_changes_back => {
        answer(ann, cache, :unhappy, :pleased)
        answer(ann, cache, :pleased, :indifferent)
      }
      :withdraws_and_gives_again => {
        withdraw_one(ann, cache)
        answer(ann, cache, :pleased, :indifferent)
      }
      :gives_and_withdraws => {
        answer(ann, queue, :pleased, :indifferent)
        withdraw_one(ann, queue)
      }
      :one_is_decided => lead.send(deciding(lead, cache, :provide))
      :one_is_reopened => lead.send(reopening)
      :one_is_decided_and_one_reopened => {
        lead.send(deciding(lead, cache, :provide))
        lead.send(reopening)
      }
      :round_closes => start_round(lead, "Autumn")
    }

    before = lead.send(Server.results.report(1))
    expect ann.send(agreed) fails e
      and e.message == match meanwhile {
        :round_closes => round_1_has_closed
        :one_is_decided | :one_is_reopened | :one_is_decided_and_one_reopened => decided_since
        else => edited_since
      }

    expect lead.send(Server.results.report(1)) == before
  })
}

test "a move, a rewording, a colleague's answer or a restart doesn't stop it" with scenarios {
  play(() => {
    Survey { lead, web, cache, ann } = answered_survey()
    agreed = withdrawing_all(ann)
    ann.send(Server.departments.choose(add_department(lead, "Data")))
    rename_feature(lead, cache, "Build cache")
    answer(engineer_in(web, "bo"), cache, :pleased, :unhappy)
    lead.send(deciding(lead, add_feature(lead, "Queue"), :provide))
    kill()
    start([])
    expect ann.send(agreed) == 1
    expect tallies(lead, cache) == [Tally {}, Tally { both: 1 }]
  })
}

test "a request that comes again doesn't take a new answer, even one that's just like the old"
    with scenarios {
  play(() => {
    Survey { cache, ann, .. } = answered_survey()
    (same_call, agreed) = (ann.with_header("idempotency-key", "k1"), withdrawing_all(ann))
    expect same_call.send(agreed) == 1
    answer(ann, cache, :pleased, :indifferent)
    expect same_call.send(agreed) == 1
    expect ann.send(agreed) fails e and e.message == edited_since
    expect saved_reply(ann, cache) == reply_of(:pleased, :indifferent)
  })
}

test "a crash leaves all of my answers, or none" with scenarios {
  play(() => {
    Survey { lead, ann, .. } = answered_survey()
    for name in ["Farm", "Queue"] { answer(ann, add_feature(lead, name), :pleased, :unhappy) }
    (same_call, agreed) = (ann.with_header("idempotency-key", "k1"), withdrawing_all(ann))
    _ = simulate(() => same_call.post_call(agreed))
    expect answered_by(ann).size is 0 | 3

    expect same_call.send(agreed) == 3
    kill()
    start([])
    expect answered_by(ann) == []
  })
}
