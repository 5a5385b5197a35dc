// The old Rust module, which old_bundler.rs implements. Its grouping is still the first stage of
// every plan. Its merging makes the plan that a new one has to match or beat.
//
// Both operations answer with a label for each item. Items with the same label go together.

pub data Group { bytes: Int, is_public: Bool }

pub port OldBundler {
  // Gives two modules the same label if exactly the same screens need them. `needs` lists each
  // screen's modules.
  group(module_count: Size, needs: [List<Size>]) readonly -> List<Size>

  // Takes the screens in order, and merges each one's smallest groups until it has no more than
  // `request_limit`. A public group is never merged with one that isn't, even if that leaves a
  // screen over the limit. `downloads` lists each screen's groups.
  merge_smallest(groups: [Group], downloads: [List<Size>], request_limit: Int) readonly
    -> List<Size>
}
