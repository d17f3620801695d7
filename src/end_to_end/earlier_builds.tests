// Workpieces that earlier builds made.
import codec
import server/scenarios { CommandResult, run_command, write_file }
import ../main { box_is_cut, run_on, with_files }

// The log that the last build before holders left, for a plunge into a block of 4 x 2 x 10 cells.
const old_log = """
  4900000000000000c1564582994165e9826e56296c83a1ac8badf8b282d0252084000a82d0252084000482d025208400
  02a103a1ac8badf8b282d0252084000182d0252084000482d0252084000219000101a81445b2bcbbc164000000000000
  00c2f8c5843407b82e5fbc2cc00183f8127c535e971848c11deb8387abd8f4fcfa1f6a0591038e84a8564100181883a1
  ac8badf8b282d0252084000a82d0252084000482d025208400021f983f6fe3d1612cbe82f812296c0800a103fc01f812
  296c030800dbd55681384ae2fe
  """

fn from_hex(digits: Str) -> List<u8> {
  codec.from_hex(digits.replace("\n", "")) else panic("the digits are hex")
}

fn write_old_workpiece() {
  write_file("w/block.log", from_hex(old_log))
  write_file("w/block.log.end", from_hex("0800000000000000cd0000000000000034b9cf520b3a72fa"))
  page = from_hex("02020003000e02020003001202020003000e020200030012")
  write_file("w/block.pages", page + List.filled(256 - page.size, u8(0)))
}

test "a workpiece from before holders opens, and resumes with holders and rapids" with scenarios {
  with_files(() => {
    write_old_workpiece()
    expect run_command("status w") == CommandResult {
      stdout: "moves 1\noriginal 80\nremoved 8\nremaining 72\nprotected-removed 0\n",
    }

    expect run_command("crashes w") == CommandResult {}

    expect run_on(
      "cut w",
      "tool 2 2\nplace 1 1 12\nmove 1 1 8\nholder 6 9\nrapid 1 1 7\n",
    ).exit_code == 1
    expect run_command("report w").stdout
      == "move 1 line 3 removed 8 protected 0\nmove 2 line 5 removed 4 protected 0\n"
    expect run_command("crashes w").stdout == "move 2 line 5 rapid 4 holder 4 box 0 0 7 4 2 10\n"
    expect run_command("verify w").stdout == "ok\n"
  })
}

test "a workpiece from an earlier build takes a box" with scenarios {
  with_files(() => {
    write_old_workpiece()
    expect run_command("protect w 0 0 0 4 2 9") == box_is_cut()
    expect run_command("protect w 0 0 0 4 2 8") == CommandResult {}
    expect run_on("cut w", "tool 2 2\nplace 1 1 12\nmove 1 1 8\nmove 1 1 7\n").exit_code == 1
    expect run_command("report w --protected").stdout == "move 2 line 4 removed 4 protected 4\n"
    expect run_command("verify w").stdout == "ok\n"
  })
}
