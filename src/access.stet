// Who may see and do what. An export that takes `Staff` is for the platform team, and every other
// test of who the user is belongs in this file.
import server/backend { User }
import ./rows { Feature }
import ./state { State }

// Everyone who is signed in may read every feature. They come in the order that they were listed.
pub fn features(db: State, _user: User) -> List<(Text, Feature)> { db.features.all().to_list() }

pub fn own_department_id(db: State, user: User) -> Text? { db.placements.get(user.id) }
