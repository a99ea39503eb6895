// The range of levels that README.md promises. It's written out again for the tests, so that they
// notice if the package's changes. The scripts in test/ use it too, so it isn't in helpers.tests.

pub const max_level = 1_000_000_000_000_000_000
