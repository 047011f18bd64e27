// Consent for one thing isn't consent for another.
import server/scenarios
import ./helpers { new_office, yes_or_no }
import ./main { play }

with scenarios

test "a family that refuses health questions, and agrees to a photo, isn't asked about HIV" {
  play(() => {
    office = new_office()
    health = office.add(office.ann, yes_or_no("Health?", :consent))
    photo = office.add(office.bo, yes_or_no("Photo?", :consent, no: :end))
    hiv = office.add(office.ann, yes_or_no("HIV?", :sensitive))
    for id in [health, photo, hiv] { office.approve(id) }
    expect office.release() fails e and e.message.contains("without a yes to consent")
  })
}
