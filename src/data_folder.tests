// Starting on a folder that does or doesn't hold saved data.
import server/scenarios {
  main_host, read_file_bytes, remove_file, run_command, send_sigterm, start, start_command, wait,
  write_file,
}
import ./main
import ./agents { Agent, accepted, with_server }
import ./client_lists { ClientList }
import ./plant { Plant }

with scenarios

const usual = "--listen 127.0.0.1:8090 --clients clients.json"

fn whole_disk() -> (Map<Text, List<u8>>, Map<Text, Bool>) {
  main_host().edit_disk(disk => (disk.files, disk.folders))
}

fn expect_refusal(options: Str, folder: Str) {
  before = whole_disk()
  server = start_command("{usual} {options}")
  expect server.wait_for_exit(1s) == 2
  expect server.stderr().contains(folder) and server.stderr().contains("--new")
  expect whole_disk() == before
}

test "a start on the wrong folder is refused and changes nothing, so the alarm is still sent" {
  with_server(() => {
    var plant = Plant()
    expect plant.sensor.post(1, 1 << 3) == accepted and plant.at_a.notice() == (1, 1 << 3)
    expect plant.at_a.acknowledge(1, 1 << 3) == accepted and plant.at_a.notice() == (2, 0)
    expect plant.sensor.post(1, 1 << 7) == accepted and plant.at_a.notice() == (3, 1 << 7)
    send_sigterm()

    main_host().edit_disk(disk => { disk.folders["empty"] = true })
    write_file("listed/clients.json", ClientList().bytes())
    for folder in ["dta", "far/away", "empty", "listed", "clients.json"] {
      expect_refusal("--data {folder}", folder)
    }

    expect_refusal("--data data --new", "data")
    start([])
    expect plant.at_a.whole_notice() == [3, 1 << 7, 0]
  })
}

type Loss = nothing | all_but(bytes: Size) | the_file

fn lose(path: Str, loss: Loss) {
  saved = read_file_bytes(path) else panic("the store keeps its journal there")
  match loss {
    :nothing => {}
    :all_but(bytes) => write_file(path, saved.first_items(bytes))
    :the_file => remove_file(path)
  }
}

const losses: List<Loss> = [
  :nothing,
  :all_but(100),
  :all_but(64),
  :all_but(1),
  :all_but(0),
  :the_file,
]

test "whatever is left of the journal, the server starts with the alarm or not at all" {
  with_server(() => {
    var plant = Plant()
    expect plant.sensor.post(1, 1 << 7) == accepted and plant.at_a.notice() == (1, 1 << 7)
    send_sigterm()
    lose("data/state.0", each(losses))
    lose("data/state.1", each(losses))

    match start_command(usual).wait_for_exit(500ms) {
      none => expect plant.at_a.whole_notice() == [1, 1 << 7, 0]
      some(code) => expect code is 2 | 4
    }
  })
}

test "`--new` is refused on data that's in use or damaged, or that has no alarms yet" {
  with_server(() => {
    expect_refusal("--new", "data")
    send_sigterm()
    expect_refusal("--new", "data")

    lose("data/state.1", each(losses[1..]))
    expect_refusal("--new", "data")
    expect run_command(usual).exit_code == 4
  })
}

test "whatever fails in a first start, one of the two ways starts afterwards" {
  scenarios.run(
    main.main,
    autostart: false,
    files: [("clients.json", ClientList().bytes())],
    () => {
      simulate(() => {
        first = start_command("{usual} --new")
        wait(200ms)
        first.signal(:kill)
        _ = first.wait_for_exit(1s)
      })

      (one_way, other_way) = each(("", "--new"), ("--new", ""))
      match start_command("{usual} {one_way}").wait_for_exit(500ms) {
        none => {}
        some(code) => {
          expect code == 2
          expect start_command("{usual} {other_way}").wait_for_exit(500ms) is none
        }
      }

      var sensor = Agent(100, "sensor")
      expect sensor.post(1, 0b1) == accepted
    },
  )
}

test "a first start on a port that's in use fails, but has created the data" {
  with_server(() => {
    expect run_command("{usual} --data other --new").exit_code == 1
    send_sigterm()
    expect_refusal("--data other --new", "other")

    expect start_command("{usual} --data other").wait_for_exit(500ms) is none
    var sensor = Agent(100, "sensor")
    expect sensor.post(1, 0b1) == accepted
  })
}
