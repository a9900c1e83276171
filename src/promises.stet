// What rules 1 to 4 of NOTES.md promise the shopper and the studio about a report. The claims are
// worded in the names that the two services send, so they don't rest on how the program numbers or
// groups things.
import ./catalog { Entry, ViewEntry, describes, has_one_of, sells }
import ./gallery { Gallery, are_galleries_of }
import ./images { Image, is_picture_of }
import ./looks { Look, has_look }
import ./product { Combination, Product, has_unique_names, is_sold }
import ./shooting { Shot, is_shooting_list }

// The galleries and the shots were worked out from these entries and this library.
pub spec fn is_report_on(
  entries: [Entry],
  library: [Image],
  galleries: [Gallery],
  shots: [Shot],
) -> Bool {
  galleries.size == entries.size
    and (every at, gallery in galleries { describes(entries[at], gallery.product) })
    and are_galleries_of(galleries, galleries.map(gallery => gallery.product), library)
    and is_shooting_list(shots, galleries)
}

// The image is tagged with this product, revision and view, and with each choice that the view
// shows.
pub spec fn looks_like(image: Image, entry: Entry, view: ViewEntry, chosen: [Size]) -> Bool {
  image.tags.product == entry.id
    and image.tags.revision == entry.revision
    and image.tags.view == view.name
    and every name in view.shows {
      image.tags.options.get(name) is some(value)
        and has_one_of(entry.options, chosen, name, [value])
    }
}

proof fn names_match_positions(
  image: Image,
  entry: Entry,
  product: Product,
  chosen: Combination,
  look: Look,
) {
  require describes(entry, product), has_unique_names(product), has_look(product, chosen, look)
  claim is_picture_of(image, product, look)
    == looks_like(image, entry, entry.views[look.view], chosen)
}

pub proof fn shoppers_see_what_they_chose(
  entries: [Entry],
  library: [Image],
  galleries: [Gallery],
  shots: [Shot],
  at: Size,
  chosen: Combination,
  look: Look,
) {
  require is_report_on(entries, library, galleries, shots)
  require at < entries.size, has_look(galleries[at].product, chosen, look)
  claim every image in galleries[at].pictures_of(look) {
    looks_like(image, entries[at], entries[at].views[look.view], chosen)
  } by {
    names_match_positions(image, entries[at], galleries[at].product, chosen, look)
  }
}

pub proof fn only_what_is_sold_is_shot(
  entries: [Entry],
  library: [Image],
  galleries: [Gallery],
  shots: [Shot],
) {
  require is_report_on(entries, library, galleries, shots)
  claim every shot in shots { sells(entries[shot.gallery], shot.combination) }
}

// The two combinations have the same value for each option that the view shows.
pub spec fn look_alike(entry: Entry, view: ViewEntry, one: [Size], other: [Size]) -> Bool {
  every at, option in entry.options {
    if view.shows.has(option.name) { one.get(at) == other.get(at) }
  }
}

proof fn same_look_is_alike(
  entry: Entry,
  product: Product,
  look: Look,
  one: Combination,
  other: Combination,
) {
  require describes(entry, product), has_unique_names(product)
  require has_look(product, one, look), has_look(product, other, look)
  claim look_alike(entry, entry.views[look.view], one, other)
}

pub proof fn no_required_view_is_left_empty(
  entries: [Entry],
  library: [Image],
  galleries: [Gallery],
  shots: [Shot],
  at: Size,
  chosen: Combination,
  view: Size,
) {
  require is_report_on(entries, library, galleries, shots)
  require at < entries.size, sells(entries[at], chosen)
  require view < entries[at].views.size, entries[at].views[view].required
  claim (any _, assigned in galleries[at].pictures {
    any image in assigned {
      image.url != "" and looks_like(image, entries[at], entries[at].views[view], chosen)
    }
  })
    or any shot in shots {
      shot.gallery == at
        and shot.look.view == view
        and look_alike(entries[at], entries[at].views[view], shot.combination, chosen)
    }

  spec entry = entries[at]
  spec gallery = galleries[at]
  prove every look, assigned in gallery.pictures {
    if look.view == view and has_look(gallery.product, chosen, look) {
      looks_like(assigned[0], entry, entry.views[view], chosen)
    }
  }

  prove every shot in shots {
    if shot.gallery == at
        and shot.look.view == view
        and has_look(gallery.product, chosen, shot.look) {
      look_alike(entry, entry.views[view], shot.combination, chosen)
    }
  } by {
    same_look_is_alike(entry, gallery.product, shot.look, shot.combination, chosen)
  }
}

// An image with no address doesn't count. Nor does one that's tagged with an option its product
// lacks, as that may be visible.
pub proof fn no_picture_is_taken_again(
  entries: [Entry],
  library: [Image],
  galleries: [Gallery],
  shots: [Shot],
  shot_at: Size,
  image_at: Size,
) {
  require is_report_on(entries, library, galleries, shots),
    shot_at < shots.size,
    image_at < library.size

  spec shot = shots[shot_at]
  spec image = library[image_at]
  spec entry = entries[shot.gallery]
  claim if image.url != "" and every name, _ in image.tags.options {
    any option in entry.options { option.name == name }
  } {
    not looks_like(image, entry, entry.views[shot.look.view], shot.combination)
  }

  names_match_positions(image, entry, galleries[shot.gallery].product, shot.combination, shot.look)
}
