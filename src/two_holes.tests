// An example with three cores in two holes, the scale `composite` and the splice `zigzag`.
import server/scenarios { TestClient }
import ./scenes { define_type, log_core, member_with }

// Logs A-1 at 0 m, B-1 at 2 m and A-2 at 3 m, and defines the type ms. Returns Ann, who has every
// role.
pub fn drill_two_holes() -> TestClient {
  ann = member_with("ann", ["lab_lead", "technician", "correlator"])
  define_type(ann, "ms")
  log_core(ann, "A", 1, 0)
  log_core(ann, "B", 1, 2)
  log_core(ann, "A", 2, 3)
  ann
}

// This leaves A-1 at 0 to 3 m, shifts B-1 to 2.5 to 5.5 m, and puts A-2 at 5 to 10 m by doubling
// its first two meters.
pub const composite_scale = `
  {"name":"composite","cores":[
  {"hole":"B","core":1,"ties":[
    {"section":1,"offset_cm":0,"matches":{"hole":"A","core":1,"section":2,"offset_cm":100}}]},
  {"hole":"A","core":2,"ties":[
    {"section":1,"offset_cm":0,"matches":{"hole":"B","core":1,"section":2,"offset_cm":100}},
    {"section":2,"offset_cm":50,"depth_m":9}]}]}
  `

// Drills the holes and defines that scale. Returns Ann.
pub fn correlated_holes() -> TestClient {
  ann = drill_two_holes()
  expect ann.post("/scales", composite_scale).status() == 201
  ann
}

// This goes from A-1 to B-1 at 2.75 m, and has a gap from 5.5 to 6 m.
pub const zigzag_splice = `
  {"name":"zigzag","scale":"composite","pieces":[
    {"hole":"A","core":2,"top_m":6,"bottom_m":10},
    {"hole":"A","core":1,"top_m":0.5,"bottom_m":2.75},
    {"hole":"B","core":1,"top_m":2.75,"bottom_m":5.5}]}
  `
