// Consent for one thing isn't consent for another.
import calls { Seen }
import server/scenarios
import ../share/question { Content }
import ./helpers { new_office, Office, yes_or_no }
import ./main { play }
import ./questions

with scenarios

fn hiv_naming(consents: List<Text>) -> Content { yes_or_no("HIV?", :sensitive, consents: consents) }

fn remove(office: Office, id: Str) {
  office.ann.send(Server.questions.remove(office.form_id, Seen.of(office.question(id))))
}

test "a family that refuses health questions, and agrees to a photo, isn't asked about HIV" {
  play(() => {
    office = new_office()
    health = office.add(office.ann, yes_or_no("Health?", :consent))
    photo = office.add(office.bo, yes_or_no("Photo?", :consent, no: :end))
    hiv = office.add(office.ann, hiv_naming([health]))
    for id in [health, photo, hiv] { office.approve(id) }
    expect office.release() fails e and e.message.contains("without a yes to consent")
  })
}

test "changing which consents a question names is an edit, but changing their order isn't" {
  play(() => {
    office = new_office()
    adult = office.add(office.bo, yes_or_no("Adult?", :consent))
    guardian = office.add(office.omar, yes_or_no("Guardian?", :consent))
    hiv = office.add(office.ann, hiv_naming([adult, guardian]))
    office.approve(hiv)
    office.rewrite(office.ann, hiv, hiv_naming([guardian, adult, guardian]))
    expect office.question(hiv).review is :approved(_)
    office.rewrite(office.ann, hiv, hiv_naming([guardian]))
    expect office.question(hiv).review is :waiting
    expect office.question(hiv).content.consents == [guardian]

    office.rewrite(office.ann, hiv, yes_or_no("HIV?", :ordinary, consents: [guardian]))
    expect office.question(hiv).content.consents.is_empty()
  })
}

test "only an earlier consent question can be named, though one that has gone may stay named" {
  play(() => {
    office = new_office()
    health = office.add(office.ann, yes_or_no("Health?", :consent))
    roof = office.add(office.bo, yes_or_no("Roof?"))
    hiv = office.add(office.ann, hiv_naming([health]))
    later = office.add(office.bo, yes_or_no("Photo?", :consent))
    refusal = "A question can only name consent questions that come before it."
    for id in [roof, later, hiv, "unknown"] {
      wrong = hiv_naming([health, id])
      expect office.rewrite(office.ann, hiv, wrong) fails e and e.message == refusal
      expect office.add(office.ann, wrong, before: hiv) fails e and e.message == refusal
    }

    remove(office, health)
    office.rewrite(office.ann, hiv, Content { ..hiv_naming([health]), seconds: 30 })
    expect office.add(office.ann, hiv_naming([health])) fails e and e.message == refusal
  })
}
