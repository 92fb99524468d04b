// A disk that fails, and a journal that's damaged or edited.
import exec { Script }
import server/scenarios { set_disk_fault, wait, write_file }
import ./farm {
  alarms, dispensed, has_said, kill_before_pid_is_recorded, quick_tanks, read_journal,
  start_controller, status, with_quick_farm, write_journal,
}

with scenarios

test "nothing is dispensed while the disk fails, and the meals are served late when it recovers" {
  with_quick_farm(() => {
    _ = start_controller()
    set_disk_fault(each(:full, :error))
    wait(10s)
    expect dispensed() == "" and alarms() == "trouble"
    set_disk_fault(:ok)
    wait(12s)
    expect dispensed() == "a 100, b 50"
  })
}

test "a half-written `started` line is cut off, and its meal is given at once with no flag" {
  with_quick_farm(() => {
    leader = start_controller()
    set_disk_fault(:slow(3s))
    wait(5s)
    leader.signal(:kill)
    set_disk_fault(:ok)
    wait(3s)

    journal = read_journal()
    line = journal.lines()[3]
    torn = each(copy line[..60], line.replace("grams", "gr\0ms") + "\n")
    write_journal(journal.replace("{line}\n", torn))
    next = start_controller()
    expect dispensed() == "a 100"
    wait(5s)
    expect dispensed() == "a 100, b 50" and alarms() == "" and not has_said(next, "FLAGGED")
  })
}

test "a damaged journal stops the feeding until its bad line is removed" {
  with_quick_farm(() => {
    start_controller().signal(:kill)
    journal = read_journal()
    write_journal("rubbish\n{journal}")
    next = start_controller()
    wait(10s)
    expect dispensed() == "" and alarms() == "trouble"
    expect has_said(next, "line 1 of the journal is damaged")
    write_journal(journal)
    wait(12s)
    expect dispensed() == "a 100, b 50"
  })
}

test "once a damaged line is deleted, the alarm names the next one" {
  with_quick_farm(() => {
    start_controller().signal(:kill)
    journal = read_journal()
    write_journal("rubbish\n{journal}more rubbish\n{journal}")
    _ = start_controller()
    write_journal("{journal}more rubbish\n{journal}")
    wait(10s)
    expect alarms() == "trouble, trouble"
    expect Exec.calls[1][2].ends_with("line 4 of the journal is damaged")
  })
}

test "a meal isn't repeated if a digit changes in the journal's last line" {
  with_quick_farm(() => {
    journal = kill_before_pid_is_recorded(start_controller())
    spoiled = journal.replace(`"grams":100,"day"`, `"grams":900,"day"`)
    write_journal(spoiled)
    next = start_controller()
    wait(3s)
    expect dispensed() == "a 100" and read_journal() == spoiled
    expect alarms() == "trouble" and Exec.calls[1][2].ends_with("line 4 of the journal is damaged")

    write_journal(journal)
    wait(10s)
    expect dispensed() == "a 100, b 50" and has_said(next, "a 2027-03-01 09:00:05: FLAGGED")
  })
}

test "a meal isn't repeated if the journal's last lines turn to zeros" {
  with_quick_farm(() => {
    leader = start_controller()
    wait(10s)
    leader.signal(:kill)
    journal = read_journal()
    (kept, _) = journal.cut_text(`"a","meal":"2027-03-01T09:00:05"`)
    write_journal(kept + "\0".repeat(journal.size - kept.size))
    next = start_controller()
    wait(10s)
    expect dispensed() == "a 100, b 50"
    expect alarms() == "trouble" and has_said(next, "line 4 of the journal is damaged")
  })
}

test "a meal isn't repeated if it's given while the damaged journal is open in an editor" {
  with_quick_farm(() => {
    leader = start_controller()
    journal = read_journal()
    line = journal.lines()[0]
    write_journal(journal.replace(line, line.replace("event", "evenu")))
    standby = start_controller()
    expect has_said(standby, "line 1 of the journal is damaged")

    // The leader read that line while it was whole, so it feeds on until the editor saves.
    wait(10s)
    write_journal(journal.replace("{line}\n", ""))
    leader.signal(:usr1)
    wait(10s)
    expect dispensed() == "a 100, b 50"
    expect has_said(standby, "the journal has lost entries")
  })
}

// Spoils the journal's first line that has these words, so that a new controller asks for help, and
// then deletes that line as README.md advises.
fn damage_and_delete(words: Str) {
  journal = read_journal()
  line = journal.lines().first_where(text => text.contains(words)) else panic("no such line")
  write_journal(journal.replace(line, line.replace("event", "evenu")))
  expect has_said(start_controller(), "of the journal is damaged")
  write_journal(journal.replace("{line}\n", ""))
}

test "a feeding whose ending is deleted from the journal is flagged" {
  with_quick_farm(() => {
    Exec.register("dispense", Script { code: 3 }, ["a"])
    leader = start_controller()
    wait(10s)
    leader.signal(:kill)
    damage_and_delete(`"type":"ended","tank":"a"`)
    wait(7s)
    expect status().stdout.contains("09:00:05 in doubt, 09:00:30 to come")
    expect status().stdout.ends_with("a 2027-03-01 09:00:05: the journal has lost how it ended\n")

    wait(20s)
    expect dispensed() == "a 100, b 50, a 100"
  })
}

test "each feeding counts once, whichever kind of line is deleted" {
  with_quick_farm(() => {
    leader = start_controller()
    wait(10s)
    leader.signal(:kill)
    kind = each("started", "running", "ended", "dropped", "scheduled")
    damage_and_delete("\"type\":\"{kind}\"")
    wait(7s)
    expect status().stdout.contains("100 of 200 g") and status().stdout.contains("50 of 50 g")
    wait(20s)
    expect dispensed() == "a 100, b 50, a 100"
  })
}

test "a meal isn't repeated if its leader died feeding it, and its first line is deleted" {
  with_quick_farm(() => {
    leader = start_controller()
    wait(5.5s)
    leader.signal(:kill)
    damage_and_delete(`"type":"started"`)
    wait(15s)
    expect dispensed() == "a 100, b 50" and status().stdout.contains("100 of 200 g")
    expect status().stdout
      .ends_with("a 2027-03-01 09:00:05: the leader was lost during the feeding\n")
  })
}

test "a feeding that has lost all its lines isn't repeated if it's out of the schedule for a time" {
  with_quick_farm(() => {
    leader = start_controller()
    wait(10s)
    leader.signal(:kill)
    journal = read_journal()
    kept = journal.lines().filter(line => not line.contains(`"a","meal":"2027-03-01T09:00:05"`))
    expect kept.size == journal.lines().size - 3
    write_journal(kept.map(line => "{line}\n").join(""))
    write_file("tanks", quick_tanks.replace("09:00:05=100", ""))
    next = start_controller()
    wait(25s)
    next.signal(:kill)
    write_file("tanks", quick_tanks)
    _ = start_controller()
    wait(10s)
    expect dispensed() == "a 100, b 50, a 100"
  })
}
