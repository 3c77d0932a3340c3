// The square grid, and the walks that a chain can take on it. x grows to the right, and y upward.

pub data Point { x: Int, y: Int }

pub const origin = Point { x: 0, y: 0 }

// Returns the four points that are one step away: right, up, left and down.
pub fn Point.neighbors(self) -> [Point; 4] {
  [
    Point { x: @x + 1, y: @y },
    Point { x: @x, y: @y + 1 },
    Point { x: @x - 1, y: @y },
    Point { x: @x, y: @y - 1 },
  ]
}

pub spec fn are_adjacent(a: Point, b: Point) -> Bool { (a.x - b.x).abs() + (a.y - b.y).abs() == 1 }

// Each bead is one step from the last, and no two are on the same point.
pub spec fn is_walk(points: [Point]) -> Bool {
  (every i in 1..points.size { are_adjacent(points[i - 1], points[i]) })
    and every j in 0..points.size {
      every i in 0..j { points[i] != points[j] }
    }
}

// Of all the ways to place a walk, the standard one starts at the origin, takes its first step to
// the right, and makes its first turn upward.
pub spec fn is_standard(points: [Point]) -> Bool {
  points.size >= 1
    and points[0] == origin
    and (points.size == 1 or points[1] == Point { x: 1, y: 0 })
    and every j in 0..points.size {
      points[j].y >= 0 or any i in 0..j { points[i].y > 0 }
    }
}

// Two beads, by their places in the chain.
pub data Contact { earlier: Int, later: Int }

// The beads are side by side on the grid, but aren't consecutive in the chain.
pub spec fn is_contact(points: [Point], earlier: Int, later: Int) -> Bool {
  0 <= earlier
    and earlier + 1 < later
    and later < points.size
    and are_adjacent(points[earlier], points[later])
}

// The list has each of the walk's contacts once, and nothing else.
pub spec fn lists_contacts(contacts: [Contact], points: [Point]) -> Bool {
  contacts.all_distinct(contact => contact)
    and (every contact in contacts { is_contact(points, contact.earlier, contact.later) })
    and every later in 0..points.size {
      every earlier in 0..later {
        if is_contact(points, earlier, later) { contacts.has(Contact { earlier, later }) }
      }
    }
}

pub fn find_contacts(points: [Point]) -> List<Contact> {
  claim lists_contacts(result, points)

  var contacts = List<Contact>()
  for later, point in points {
    spec before = contacts
    for earlier in 0..later - 1 {
      invariant every contact in before { contacts.has(contact) }
      invariant every contact in contacts {
        is_contact(points, contact.earlier, contact.later)
          and (contact.later < later or (contact.later == later and contact.earlier < earlier))
      }

      invariant every i in 0..earlier {
        if is_contact(points, i, later) { contacts.has(Contact { earlier: i, later }) }
      }

      if (points[earlier].x - point.x).abs() + (points[earlier].y - point.y).abs() == 1 {
        contacts.push(Contact { earlier, later })
      }
    }
  }

  contacts
}
