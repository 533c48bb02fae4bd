// What `status` shows.
import server/scenarios { run_command, write_file }
import /src/main { after_the_call, plan_saturday, with_example }
import /src/samples { example_file }

with scenarios

test "status shows points, silences and open calls" {
  with_example(() => {
    expect run_command("status").stdout.ends_with("never\n\nNo call is open.\n")
    expect run_command(plan_saturday).exit_code == 0
    expect run_command("record 1 Beirut Sydney {after_the_call}").exit_code == 0
    expect run_command("plan {after_the_call}").exit_code == 0
    expect run_command("status").stdout == """
      Borne so far, most first:
        Sydney     2 points  1 call
        Beirut     0 points  1 call
        Montreal   0 points  0 calls
        São Paulo  0 points  0 calls

      Last spoke, longest ago first:
        Beirut and Montreal     never
        Beirut and São Paulo    never
        Montreal and São Paulo  never
        Montreal and Sydney     never
        São Paulo and Sydney    never
        Beirut and Sydney       2027-01-09 12:00 UTC

      Call 2, at 2027-01-16 12:00 UTC, is open.

      """

    write_file("family.txt", example_file().replace("Sydney", "Canberra"))
    expect run_command("status").stdout.contains("sydney     2 points  1 call   not in the family")
  })
}
