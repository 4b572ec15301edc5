// Lets tests check what README.md says.

pub const readme_bytes: [u8] = embed "../../README.md"

// Whether README.md has the whole of a program from demo/, with the import that a user would write.
pub fn is_in_readme(source: [u8]) -> Bool {
  readme_bytes.contains(source.replace("import oneway", "import plant/oneway"))
}
