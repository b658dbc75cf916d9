// Sets of weighted points, such as the datums as measured or as intended.
import ./movement { Vector, is_within }

// These ranges are far wider than any shop needs. They keep every sum finite, and a coordinate's
// rounding far below the 0.01 mm that the report shows.
pub const max_coordinate = 1e9
pub const min_weight = 1e-9
pub const max_weight = 1e9

pub type Position = Vector where is_within(it, max_coordinate)
pub type Weight = F64 where min_weight <= it <= max_weight

pub data Member { position: Vector, weight: Weight }

// Each member's position is relative to `center`, their weighted mean.
pub type Cloud { pub readonly center: Vector, pub readonly members: List<Member> }

pub fn Cloud.new(members: [Member]) -> Cloud {
  require not members.is_empty()

  // A large weight would magnify the rounding in its member's offset, so work relative to the
  // heaviest member, where that rounding is zero.
  heaviest = members.max_by(member => member.weight) else panic("there's a member")
  var moment = Vector.zero(), total_weight = 0.0
  for member in members {
    moment += (member.position - heaviest.position) * member.weight
    total_weight += member.weight
  }

  mean = moment / total_weight
  Cloud {
    center: heaviest.position + mean,
    members: members.map(member => Member {
      ..member,
      position: member.position - heaviest.position - mean,
    }),
  }
}

// Returns the weighted sum of squared distances from the center.
pub fn Cloud.spread(self) -> F64 {
  @members.sum(member => member.weight * member.position.length_squared())
}

// Entry [i][j] is the weighted sum of this cloud's coordinate i times the other's coordinate j.
pub fn Cloud.covariance(self, other: Cloud) -> [[F64; 3]; 3] {
  require @members.size == other.members.size

  var sums = [[0.0; 3]; 3]
  for at, member in @members {
    partner = other.members[at]
    for i in 0..3 {
      for j in 0..3 {
        sums[i][j] += member.weight * (member.position.component(i) * partner.position.component(j))
      }
    }
  }

  sums
}
