// Finds the layers whose versions may be mixed, because the listing has no folders.
import ./listing { Image, Listing }
import ./naming { ShotNames }
import ./patterns { Pattern, split_path }
import ./sequences { fold_images }

// The layers, such as "sh010 comp", that have a frame's name listed more than once, with neither a
// folder nor a version to tell the files apart.
pub fn mixed_layers(listing: Listing, names: ShotNames) -> List<Text> {
  bare =
    listing.images.filter_map(it => if it.path.has('/') { none } else { Image { path: it.path } })
  var seen = Set<Text>(), repeated = Set<Pattern>()
  for image in bare {
    if not seen.add(image.path) and split_path(image.path) is some((pattern, _)) {
      _ = repeated.add(pattern.unpadded())
    }
  }

  if repeated.is_empty() { return [] }
  mixed = fold_images(bare, names)
    .filter(it => repeated.has(it.pattern.unpadded()) and it.identity.edition.pin == 0)
  Set.of(mixed.map(it => "{it.identity.shot} {it.identity.layer}")).keys().sorted()
}
