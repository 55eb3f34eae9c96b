// The example in README.md, with the scale `ccsf` and the splice `main`. Keep the two the same.
import server/scenarios { TestClient }
import ./scenes { give_roles, log_core, logged_in }

// Loads the example, and returns the chief, who has every role. B-1 has two samples, which were
// drilled at 2.2 m and 3 m, and are at 2.8 m and 4 m on ccsf.
pub fn readme_example() -> TestClient {
  give_roles("chief", ["lab_lead", "technician", "correlator"])
  chief = logged_in("chief")
  caco3 = `{"name":"caco3","values":{"kind":"number","unit":"wt%","min":0,"max":100}}`
  expect chief.post("/types", caco3).status() == 201
  log_core(chief, "A", 1, 0)
  log_core(chief, "B", 1, 2)
  samples = `
    {"type":"caco3","hole":"B","core":1,"samples":[
      {"section":1,"offset_cm":20,"value":41.50},{"section":1,"offset_cm":100,"value":63.2}]}
    `
  scale = `
    {"name":"ccsf","cores":[{"hole":"B","core":1,"ties":[
      {"section":1,"offset_cm":0,"matches":{"hole":"A","core":1,"section":2,"offset_cm":100}},
      {"section":2,"offset_cm":50,"depth_m":5.5}]}]}
    `
  splice = `
    {"name":"main","scale":"ccsf","pieces":[
      {"hole":"A","core":1,"top_m":0,"bottom_m":3},{"hole":"B","core":1,"top_m":3.5,"bottom_m":6.5}]}
    `
  expect chief.post("/samples", samples).status() == 201
  expect chief.post("/scales", scale).status() == 201
  expect chief.post("/splices", splice).status() == 201
  chief
}
