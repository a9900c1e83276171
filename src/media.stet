// An image as the media library sends it, where a url or a tag that isn't set may be absent, null
// or empty.
import json { Json }
import ./images { Image, Tags }

pub data Entry is Json { id: Text, url: Text?, tags: SentTags? }

pub data SentTags { product: Text?, revision: Text?, view: Text?, options: Map<Text, Text?>? }

// The tag is what was sent, if that was any text but the empty one. Otherwise it's missing.
spec fn is_read_as(sent: Text?, tag: Text?) -> Bool {
  if sent is none or sent == "" { tag is none } else { tag == sent }
}

spec fn sent_option(entry: Entry, name: Text) -> Text? {
  options = try entry.tags?.options
  try options.get(name)
}

pub spec fn describes(entry: Entry, image: Image) -> Bool {
  image.id == entry.id
    and image.url == (entry.url else "")
    and is_read_as(entry.tags?.product, image.tags.product)
    and is_read_as(entry.tags?.revision, image.tags.revision)
    and is_read_as(entry.tags?.view, image.tags.view)
    and every name: Text {
      is_read_as(sent_option(entry, name), image.tags.options.get(name))
    }
}

pub spec fn describes_all(entries: [Entry], library: [Image]) -> Bool {
  library.size == entries.size and every at, image in library { describes(entries[at], image) }
}

fn name_in(tag: Text?) -> Text? {
  if tag == "" { none } else { tag }
}

pub fn Entry.to_image(self) -> Image {
  claim describes(self, result)

  url = @url else ""
  sent = @tags else return Image { id: @id, url }
  var tags = Tags {
    product: name_in(sent.product),
    revision: name_in(sent.revision),
    view: name_in(sent.view),
  }

  if sent.options is some(options) {
    for option, value in options {
      if name_in(value) is some(name) { tags.options[option] = name }
    }
  }

  Image { id: @id, url, tags }
}
