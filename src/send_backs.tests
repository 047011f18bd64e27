// What an author writes in a draft after an officer has sent back one of their questions there.
import calls { Seen }
import server/scenarios
import ../share/form_details { Details }
import ./forms
import ./helpers { new_office, Office, yes_or_no }
import ./main { play }

with scenarios

test "a question that's sent back, removed and written again unmarked isn't released unapproved" {
  play(() => {
    office = new_office()
    water = office.add(office.ann, yes_or_no("Water?"))
    _ = office.add(office.ann, yes_or_no("Food?"))
    religion = yes_or_no("What is your religion?")
    refused = office.add(office.ann, religion)
    office.send_back(refused, "Don't ask this.")
    office.remove(office.ann, refused)
    _ = office.add(office.ann, religion)
    expect office.release() fails e and e.message.contains("the officer's approval")
    expect office.waiting() == ["What is your religion?"]

    office.rewrite(office.ann, water, yes_or_no("Water?"))
    expect office.waiting() == ["What is your religion?"]
    office.rewrite(office.ann, water, yes_or_no("Clean water?"))
    _ = office.add(office.bo, yes_or_no("Roof?"))
    expect office.waiting() == ["Clean water?", "What is your religion?"]

    form_id = office.cora.send(Server.forms.create(Details { title: "Other" }))
    other = Office { ..office, form_id }
    _ = other.add(other.ann, yes_or_no("Soap?"))
    other.release()
  })
}
