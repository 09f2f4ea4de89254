// The files in src/golden/. Each is settlement 1 as a past build saved it, in one of the forms in
// warranty/forms.stet. Users have such files, so don't write them again to pass a test.

// The example as `lines_only`, from the build before `--dropped`.
pub const first_lines_only: [u8] = embed "../../golden/1.json"

// The example as `with_parts`, from the build before `explain`.
pub const first_with_parts: [u8] = embed "../../golden/1_with_parts.json"

// From that build too, for C5 alone and no samples, so its list of parts is empty.
pub const first_with_no_samples: [u8] = embed "../../golden/1_with_no_samples.json"

// The example as `full`, with FR in the region "Europe ". It's from the build before names with an
// unseen character were refused.
pub const first_with_spaced_region: [u8] = embed "../../golden/1_with_spaced_region.json"
