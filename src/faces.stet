// How people appear on a page.
import unicode
import server/backend { User }
import ./account
import ./model { Task }
import ./state { database, State }

// `color` is 0 for the reader, so that their own days look the same on every strip.
pub data Face { key id: Text, name: Text, is_me: Bool, has_left: Bool, color: Int }

const other_colors = 11

// Everyone who can be put on a task, by name.
export query colleagues(user: User) -> List<Face> {
  db = database.state()
  active = db.names.all().keys().filter(id => {
    database.members().get(id) is some(member) and not member.invited and not member.disabled
  })

  active.map(id => face_of(db, user, id)).sorted_by(face => unicode.lower(face.name))
}

pub fn face_of(db: State, user: User, id: Str) -> Face {
  (name, is_me) = (account.name_of(db, id), id == user.id)
  color = if is_me { 0 } else { 1 + name.bytes.sum(byte => Int(byte)) % other_colors }
  Face { id, name, is_me, has_left: db.departed.has(id), color }
}

// The task's participants, in order.
pub fn faces_on(db: State, user: User, task: Task) -> List<Face> {
  side_by_side(db, user, task.participants.map(participant => participant.person))
}

// Each has their usual color, unless an earlier one has taken it and another is free.
pub fn side_by_side(db: State, user: User, ids: [Text]) -> List<Face> {
  claim result.size == ids.size and every i, face in result { face.id == ids[i] }

  var faces = List<Face>()
  for id in ids {
    var face = face_of(db, user, id)
    for _ in 0..other_colors {
      if faces.all(earlier => earlier.color != face.color) { break }
      face.color = face.color % other_colors + 1
    }

    faces.push(face)
  }

  faces
}
