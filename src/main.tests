// These tests run the real main on a simulated machine.
import server/scenarios { CommandResult, run_command }

const small_ppm = "P6\n# from a camera\n2 2\n255\nabcdefghijkl"

fn with_tool(scene: fn()) {
  scenarios.run(main, autostart: false, files: [("in.ppm", small_ppm), ("in.raw", "abcdef")], scene)
}

fn refusal(exit_code: u8, message: Str) -> CommandResult {
  CommandResult { exit_code, stderr: "bitplanes: {message}\n" }
}

test "each kind of input is read" with scenarios {
  with_tool(() => {
    expect run_command("inspect in.ppm").stdout == "2x2 rgb\n"
    expect run_command("inspect -", input: small_ppm).stdout == "2x2 rgb\n"
    expect run_command("inspect in.raw --size 2x1").stdout == "2x1 rgb\n"
    expect run_command("inspect in.raw --size 2x3 --format gray").stdout == "2x3 gray\n"
  })
}

test "a bad picture exits with 1, and a bad command or a missing file with 2" with scenarios {
  with_tool(() => {
    expect run_command("inspect in.raw --size 2x2")
      == refusal(1, "2x2 rgb takes 12 bytes of pixels, but there are 6")
    expect run_command("inspect in.raw")
      == refusal(1, "this isn't a binary PGM or PPM file. For pixels with no header, give --size")
    expect run_command("inspect x") == refusal(2, "\"x\": no such file or folder")
    expect run_command("inspect in.raw --size 0x2").exit_code == 2
    expect run_command("inspect in.ppm --format gray").exit_code == 2
  })
}
