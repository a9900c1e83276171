// Steps in the proofs of gallery.stet.
part of gallery

proof fn one_more_image(
  before: [Gallery],
  after: [Gallery],
  products: [Product],
  library: [Image],
  done: Size,
) {
  require done < library.size, are_galleries_of(before, products, library[..done])
  require after.size == before.size,
    every at, gallery in after { is_updated(before[at], gallery, library[done]) }
  claim are_galleries_of(after, products, library[..done + 1])
}
