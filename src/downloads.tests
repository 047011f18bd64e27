import calls { Edit }
import test_tabs
import server/scenarios { anonymous, kill, start }
import ./account
import ./helpers { new_office }
import ./main { play }
import ./samples { fill_survey, water_from }
import ./tablet { between, shown }

with scenarios

// Forms have been released with these bytes, so don't change them to suit a change to the code.
const flood_survey = """
  <?xml version="1.0" encoding="UTF-8"?>
  <h:html xmlns="http://www.w3.org/2002/xforms" xmlns:h="http://www.w3.org/1999/xhtml" xmlns:jr="http://openrosa.org/javarosa">
    <h:head>
      <h:title>Flood survey</h:title>
      <model>
        <instance>
          <data id="form_1a2b" version="1"><health/><hiv/><q1/><meta><instanceID/></meta></data>
        </instance>
        <bind nodeset="/data/health" type="string" required="true()" relevant="true()"/>
        <bind nodeset="/data/hiv" type="string" required="true()" relevant="/data/health = '1'"/>
        <bind nodeset="/data/q1" type="string" required="true()" relevant="/data/health = '2' or /data/hiv = '1' or /data/hiv = '2'"/>
        <bind nodeset="/data/meta/instanceID" type="string" readonly="true()" jr:preload="uid"/>
      </model>
    </h:head>
    <h:body>
      <select1 ref="/data/health">
        <label>May we ask about health?</label>
        <hint>Read this out in full</hint>
        <item><label>Yes</label><value>1</value></item>
        <item><label>No</label><value>2</value></item>
      </select1>
      <select1 ref="/data/hiv">
        <label>Does anyone have HIV?</label>
        <item><label>Yes</label><value>1</value></item>
        <item><label>No</label><value>2</value></item>
      </select1>
      <select1 ref="/data/q1">
        <label>Where is your water from?</label>
        <item><label>Tap</label><value>1</value></item>
        <item><label>Well</label><value>2</value></item>
      </select1>
    </h:body>
  </h:html>

  """

test "anyone who is signed in downloads a released form, and nobody downloads a draft" {
  play(() => {
    office = new_office()
    _ = fill_survey(office)
    call = Server.downloads.for_tablets(office.form_id)
    person = each(office.ann, office.omar, office.cora)
    expect person.send(call) fails e and e.message == "A draft can't be downloaded."
    expect anonymous().send(call) fails e and e.kind is :signed_out
    office.release()
    expect person.send(call) == flood_survey.replace("1a2b", office.form_id)
    expect anonymous().send(call) fails e and e.kind is :signed_out
    expect person.send(Server.downloads.for_tablets("missing")) fails e and e.kind is :not_found
  })
}

test "going back to refuse consent hides the sensitive question" {
  expect shown(flood_survey, []) == ["health"]
  expect shown(flood_survey, [("health", "1")]) == ["health", "hiv"]
  expect shown(flood_survey, [("health", "1"), ("hiv", "2")]) == ["health", "hiv", "q1"]
  expect shown(flood_survey, [("health", "1"), ("hiv", "2"), ("health", "2")]) == ["health", "q1"]
}

test "a download stays the same through new names, later versions and a restart" {
  play(() => {
    first = new_office()
    water = fill_survey(first).water
    first.release()
    file = first.download()
    for person in [first.cora, first.omar, first.ann, first.bo] {
      me = person.send(Server.account.me())
      _ = person.send(Server.account.rename(Edit.of(me.name, "Kim")))
    }

    second = first.next_version()
    second.rewrite(second.bo, water, water_from([(1, "Tap"), (9, "Rain")]))
    second.approve_all()
    third = second.release_and_go_on()
    third.approve_all()
    third.release()
    kill()
    start([])
    expect first.download() == file
    for (office, version) in [(second, 2), (third, 3)] {
      expect office.download().contains("<data id=\"form_{first.form_id}\" version=\"{version}\">")
      expect between(office.download(), "<value>", "<")[4..] == ["1", "3"]
    }
  })
}

test "a form's screens offer its download once it's released" with test_tabs {
  play(() => {
    office = new_office()
    _ = fill_survey(office)
    expect not office.open(office.cora, "release").is_visible("Download for tablets")
    office.release()
    tab = office.open(office.bo, "questions")
    tab.click("Download for tablets")
    expect tab.downloads().map(file => (copy file.name, file.text()))
      == [("Flood survey v1.xml", flood_survey.replace("1a2b", office.form_id))]
  })
}
