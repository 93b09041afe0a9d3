// Exporting, replacing a file and quitting.
import io
import system { FakeDisk }
import ./harness { clearing, escape, quits_after, screen_after, shows, typing }
import ./setups { calm }

with Fs, Disk, FileInfo, FileControl = FakeDisk.new()

test "x exports a finished setup, and the status follows later changes" {
  expect shows(screen_after([calm]), "Press x to export.") and not io.exists("out.json")
  expect shows(screen_after([calm, "x"]), "This setup was saved.")
  expect io.read_text("out.json").contains(`"altitude_ft": 1992`)
  expect shows(screen_after([calm, "xy", "6\r"]), "Press x to export.")
}

test "a timed approach to a runway below sea level, with north typed as 0, is exported" {
  typed = typing([
    (:time, "1:30"),
    (:descent_rate, "700"),
    (:elevation, "-11"),
    (:airspeed, "70"),
    (:runway_heading, "0"),
    (:wind_direction, "200"),
    (:wind_speed, "10"),
  ])
  _ = screen_after([typed, "x"])
  file = io.read_text("out.json")
  for line in [
    `"distance_nm": 1.98,`,
    `"descent_angle_deg": 4.98,`,
    `"time_to_runway_s": 90.0,`,
    `"ground_speed_kt": 79.3,`,
    `"altitude_ft": 1039,`,
    `"runway_heading_deg": 0.0,`,
    `"wind_angle_deg": -160.0,`,
    `"headwind_kt": -9.4,`,
    `"crosswind_kt": -3.4,`,
    `"aircraft_heading_deg": 357.2,`,
  ] {
    expect file.contains(line)
  }
}

test "accepting an entry as it is doesn't undo an export" {
  expect shows(screen_after([calm, "x", each("\r\r", "5\r")]), "This setup was saved.")
}

test "x says why it can't export" {
  expect shows(
    screen_after([calm, typing([(:height, "2000")]), "xy"]),
    "Not exported: the setup has a conflict.",
  )
  expect shows(
    screen_after([calm, clearing(:elevation), "xy"]),
    "Not exported: Runway elevation and Altitude are undetermined.",
  )
  expect not io.exists("out.json")
}

test "x in a draft doesn't export the value that's being replaced" {
  expect shows(screen_after([calm, "6x"]), "Distance 6x_") and not io.exists("out.json")
}

test "a file is replaced only after y" {
  io.save("out.json", "mine")
  expect shows(screen_after([calm, "x", each("", "\r", "x", "7\r")]), "out.json already exists.")
  expect shows(screen_after([calm, "x", each("n", escape), "y"]), "Press x to export.")
  expect io.read_text("out.json") == "mine"
  expect shows(screen_after([calm, "xy"]), "This setup was saved.")
  expect io.read_text("out.json").contains("distance_nm")
}

test "a failed export says so, and keeps the entries and the old file" {
  io.save("out.json", "mine")
  Fs.free_bytes = 0
  screen = screen_after([calm, "xy"])
  expect shows(screen, "Not exported: the file can't be written") and shows(screen, "5.00 NM typed")
  expect shows(screen, "Press x to export.") and io.read_text("out.json") == "mine"
}

test "q asks first only if entries would be lost" {
  expect quits_after("q") and quits_after(calm + "xq")
  expect not quits_after(calm + "6\rq") and not quits_after("5\rqny")
  expect shows(screen_after(["5\rq"]), "These entries haven't been exported.")
  expect quits_after("5\rqy")
}
