# Sets up a program that imports the package. test/importer.sh and slow/releases.sh read this file,
# from the package's top. It gives them a temporary folder too.
package=$PWD
folder=$(mktemp -d)
trap 'rm -rf "$folder"' EXIT

# Makes a program with this name, and moves into its folder. It reads the program's main file.
new_importer() {
  mkdir "$folder/$1"
  cd "$folder/$1"
  { stet new . tool empty && stet add "$package" ops/watchers; } >"$folder/setup" 2>&1 </dev/null ||
    { cat "$folder/setup"; exit 1; }
  echo '  may use Random' >>package.stet
  cat >src/main.stet
}

# Prints a main file that has a rule, a monitor and the objects a and b, and then the lines it reads.
main_around() {
  cat <<'END'
import ops/watchers { EventRoles, Forbidden, Monitor, Rule }

fn main() {
  rule = Rule {
    name: "no meetings",
    roles: ["a", "b"],
    events: [EventRoles { name: "meet", roles: ["a", "b"] }, EventRoles { name: "go", roles: ["a"] }],
    start: "apart",
    moves: [],
    forbidden: [Forbidden { state: "apart", on: "meet" }],
  }

  var monitor = Monitor.new([rule])
  (a, b) = (monitor.allocate(), monitor.allocate())
END
  cat
  echo '}'
}
