import server/scenarios
import ./scenes { log_core, member_with, with_server }

test "a technician logs a core once, and it may overlap the next" with scenarios {
  with_server(() => {
    (tech, lead) = (member_with("tom", ["technician"]), member_with("lea", ["lab_lead"]))
    body = `{"hole":"A","core":1,"top_m":0,"section_lengths_cm":[150,150,12.5]}`
    expect lead.post("/cores", body).status() == 403
    expect tech.post("/cores", body).status() == 201 and tech.post("/cores", body).status() == 409
    log_core(tech, "A", 2, 3)

    expect lead.get("/cores/A/1").json_at("bottom_m") == "3.1250"
    expect lead.get("/cores").json_at("items.1.top_m") == "3.0000"
    expect lead.get("/cores/A/3").status() == 404 and lead.get("/cores/B/1").status() == 404
  })
}

test "a core that couldn't exist, or is given too finely, is refused" with scenarios {
  with_server(() => {
    tech = member_with("tom", ["technician"])
    for body in [
      `{"hole":"A","core":0,"top_m":0,"section_lengths_cm":[150]}`,
      `{"hole":"A","core":1,"top_m":-1,"section_lengths_cm":[150]}`,
      `{"hole":"A","core":1,"top_m":0.00001,"section_lengths_cm":[150]}`,
      `{"hole":"A","core":1,"top_m":0,"section_lengths_cm":[]}`,
      `{"hole":"A","core":1,"top_m":0,"section_lengths_cm":[150,0]}`,
    ] {
      expect tech.post("/cores", body).status() == 400
    }
  })
}
