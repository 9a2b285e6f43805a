// Indexes that earlier releases wrote, which users may still have. Never build these again with a
// later release. Each name starts with the release that wrote it, whose last commit is given here:
//
// - first_release (32e3f0e) wrote the format that src/legacy/ reads. The others wrote today's.
// - before_updates (6d32642) saved nothing for an update to carry on from.
// - first_updatable (bde8b1b) was the first that did.
// - before_splits (f2dfdf2) missed splits and some renames, and accepted control characters.

// These show that old indexes give the same answers, and are refused by an update. Each has the
// article "T", whose revisions are "a banana", "a bandana" and an empty one.
pub const first_release_banana: [u8] = embed "old_indexes/first_release_banana.index"
pub const before_updates_banana: [u8] = embed "old_indexes/before_updates_banana.index"

// These show that --skip-blanks works on any saved index. Bob blanks "ab" and then makes it a
// space, and Ann restores it each time.
pub const first_release_blanked: [u8] = embed "old_indexes/first_release_blanked.index"
pub const before_updates_blanked: [u8] = embed "old_indexes/before_updates_blanked.index"

// This shows that saved pieces still fit new ones. Its one revision is "word 0 " to "word 499 ".
pub const first_updatable_words: [u8] = embed "old_indexes/first_updatable_words.index"

// This shows that control characters which were once accepted do no harm. Its one revision is by
// "A&#27;[2J", and has the text "ab&#0;".
pub const before_splits_controls: [u8] = embed "old_indexes/before_splits_controls.index"

// This shows that an update joins and titles pages afresh. It was built from `before_changes` and
// `after_changes`, which are beside the test that uses it.
pub const before_splits_misfiled: [u8] = embed "old_indexes/before_splits_misfiled.index"
