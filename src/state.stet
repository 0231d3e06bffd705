// What the server saves, and the rules that it follows. Rows are held in memory, and each change is
// synced to a log on disk before the reply is sent.
import server/members
import server/saved_state
import server/store
import ./roles { Role }
import ./rows { Feature, FeatureIndexes, UserName }

pub type State {
  // By user id. Show these to others, and not email addresses.
  pub names: store.Table<Text, UserName> = store.Table(),
  pub features: store.Table<Text, Feature, store.InMemory, FeatureIndexes> = store.Table(),
}

pub State is store.Tables

pub const database = saved_state.Database<State>.new()

// Users sign in with an email address that they've shown is theirs. Their session is in a cookie.
pub const store_options: saved_state.Options = saved_state.Options {
  members: members.Options {
    token_transport: :cookie,
    names: :confirmed_emails,
    // So that a lead who leaves can be removed by another.
    top_role: Role.lead.rank(),
  },
}

pub State is saved_state.Stored {
  keeps_members = true
  keeps_jobs = true
  staff_role = Role.team.rank()  // The lowest rank for an export that takes `Staff`.

  // This runs after every change, and nothing is saved if a rule is broken. Each `proved require`
  // has `stet prove` show that no mutation can break its rule, including any that's added later.
  fn rules(before: State, after: State, edit tx: saved_state.Tx) {
    State { names, features } = after
    is_team = tx.role >= Role.team.rank()

    only_own_name = names.all_changes(before.names, (member_id, _, _) => member_id == tx.user_id)
    tx.guard_rule("only the platform team can set someone else's name", only_own_name or is_team)

    only_team_lists = features.all_changes(before.features, (_, _, _) => is_team)
    kept_lists = tx.keeps_rule("only the platform team changes the features", only_team_lists)
    proved require kept_lists
  }
}
