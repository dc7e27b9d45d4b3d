// The tests in this folder run the real main on a simulated machine, with these helpers.
import server/scenarios { CommandResult, write_file }
import ../main

pub const bt709: [u8] = embed "../../panels/bt709.txt"
const bt2020: [u8] = embed "../../panels/bt2020.txt"
const dci_p3: [u8] = embed "../../panels/dci-p3.txt"
const reports = embed "../../test/reports/"

// Each of these still needs a line for its white. The last is a measured television's.
pub const bt709_primaries = "red 0.64 0.33\ngreen 0.3 0.6\nblue 0.15 0.06\n"
pub const bt2020_primaries = "red 0.708 0.292\ngreen 0.170 0.797\nblue 0.131 0.046\n"
pub const xyz_primaries = "red 1 0\ngreen 0 1\nblue 0 0\n"
pub const negative_blue_primaries = "red 1 0\ngreen 0 1\nblue 0 -1\n"
pub const tv_primaries = "red 0.6712 0.3141\ngreen 0.2741 0.6533\nblue 0.1522 0.0531\n"

pub fn with_no_files(scene: fn()) { scenarios.run(main.main, autostart: false, scene: scene) }

// Runs the scene with the panels that several tests use. A panel that only one uses is written in
// that test, and no name is used for two panels.
//
// A name such as 709-xy-off-5th is for BT.709 with another white, whose x and y are off from
// 0.3127 0.3290 in their fifth decimal place.
pub fn with_tool(scene: fn()) {
  with_no_files(() => {
    write_file("709", bt709)
    write_file("2020", bt2020)
    write_file("p3", dci_p3)
    write_file("cool-tv", "{tv_primaries}white 0.2851 0.2932\n")
    write_file("709-xy-off-5th", "{bt709_primaries}white 0.31271 0.32902\n")

    // This white is so red that it can't be adapted, and it's outside BT.709.
    write_file("ruby", "{xyz_primaries}white 0.7 0.29\n")
    write_file("only-red", "red 0.64 0.33")
    scene()
  })
}

// A run that succeeds, and prints just what's in test/reports/NAME.out.
pub fn saved_report(name: Str) -> CommandResult {
  (_, contents) = reports.first_where(file => file.0 == "{name}.out") else panic("no such report")
  CommandResult { stdout: contents.utf8_lossy() }
}

pub fn failure(exit_code: u8, message: Str) -> CommandResult {
  CommandResult { exit_code, stderr: "keepgray: {message}\n" }
}
