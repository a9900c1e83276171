// The report and the plan for a storefront or another program to read.
import json { Json }
import ./builds { Piece }
import ./flaws { is_misleading }
import ./gallery { Assignment, Gallery, Rejection }
import ./plan { Plan }
import ./shooting { Shot }

data GalleryEntry is Json {
  product: Text,
  revision: Text,
  combinations: Int,
  gaps: Int,
  pictures: List<PictureEntry>,
}

data PictureEntry { id: Text, url: Text, view: Text, shows: Map<Text, Text>, combinations: Int }

data RejectionEntry is Json { id: Text, url: Text, misleading: Bool, reason: Text }

data ShotEntry is Json {
  product: Text,
  revision: Text,
  view: Text,
  shows: Map<Text, Text>,
  shoot_with: Map<Text, Text>,
  gaps: Int,
}

data PieceEntry is Json {
  product: Text,
  revision: Text,
  options: Map<Text, Text>,
  gaps: Int,
  pictures: List<NewPictureEntry>,
}

data NewPictureEntry { view: Text, shows: Map<Text, Text>, gaps: Int }

fn gallery_entry(gallery: Gallery) -> GalleryEntry {
  subject = gallery.product
  var pictures = List<PictureEntry>()
  for look, group in gallery.looks.groups {
    assigned = gallery.pictures.get(look) else continue
    view = subject.views[look.view].name
    shows = Map.of_pairs(look.choices(subject))
    for image in assigned {
      pictures.push(PictureEntry {
        id: image.id,
        url: image.url,
        view,
        shows,
        combinations: group.count,
      })
    }
  }

  GalleryEntry {
    product: subject.id,
    revision: subject.revision,
    combinations: gallery.looks.sold_count,
    gaps: gallery.gap_count(),
    pictures,
  }
}

fn rejection_entry(rejection: Rejection) -> RejectionEntry {
  RejectionEntry {
    id: rejection.image.id,
    url: rejection.image.url,
    misleading: is_misleading(rejection.flaw),
    reason: rejection.flaw.explanation(),
  }
}

fn shot_entry(shot: Shot, galleries: [Gallery]) -> ShotEntry {
  subject = galleries[shot.gallery].product
  ShotEntry {
    product: subject.id,
    revision: subject.revision,
    view: subject.views[shot.look.view].name,
    shows: Map.of_pairs(shot.look.choices(subject)),
    shoot_with: Map.of_pairs(shot.hidden_choices(subject)),
    gaps: shot.gaps_filled,
  }
}

fn piece_entry(piece: Piece, galleries: [Gallery]) -> PieceEntry {
  subject = galleries[piece.gallery].product
  PieceEntry {
    product: subject.id,
    revision: subject.revision,
    options: Map.of_pairs(subject.choices(piece.combination)),
    gaps: piece.gaps,
    pictures: piece.pictures.map(picture => NewPictureEntry {
      view: subject.views[picture.look.view].name,
      shows: Map.of_pairs(picture.look.choices(subject)),
      gaps: picture.gaps,
    }),
  }
}

// Items are encoded one at a time, so that a long list's JSON is never all in memory.
fn write_list<T, Entry: Json + Owned, E>(
  name: Str,
  items: [T],
  entry_of: fn(T) -> Entry,
  add: fn([u8]) fails E,
) {
  add("{json.quote(name)}:[")
  for at, item in items {
    add(if at == 0 { "\n" } else { ",\n" })
    add(json.encode(entry_of(item)))
  }

  add("\n]")
}

pub fn write<E>(assignment: Assignment, shots: [Shot], add: fn([u8]) fails E) {
  galleries = assignment.galleries
  add("\{")
  write_list("galleries", galleries, gallery_entry, add)
  add(",")
  write_list("rejected", assignment.rejections, rejection_entry, add)
  add(",")
  write_list("shooting_list", shots, shot => shot_entry(shot, galleries), add)
  add("\}\n")
}

pub fn write_plan<E>(
  galleries: [Gallery],
  planned: Plan,
  lists_samples: Bool,
  add: fn([u8]) fails E,
) {
  add("\{")
  if lists_samples {
    write_list("samples", planned.samples, used => piece_entry(used.piece, galleries), add)
    add(",")
  }

  write_list("builds", planned.builds, build => piece_entry(build, galleries), add)
  add(",\"left\":{json.encode(planned.left)},\"complete\":{json.encode(planned.complete)}\}\n")
}
