// The published notice, which anyone may read.
import server/backend { User }
import ../share/wording { Wording }
import ./state { State }

pub data Published { number: Int, wording: Wording, published_at: Moment }

export query current(_: User?, db: State) -> Published? by anyone {
  number = db.current_number()
  version = try db.versions.get(number)
  Published { number, wording: version.wording, published_at: version.published_at }
}
