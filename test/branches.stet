// A helper for the tests in src/ and for drawn_sites.stet, which can't import a .tests file.
import /src/tree { Branch }

// Returns the branch and all those below it, each before its own children.
pub fn flattened(top: Branch) -> List<Branch> { [top] + top.children.flat_map(flattened) }
