// The folder earlier_data/ was saved in a scene by commit a020877, which can't be done again from
// here. It has the starter map and these:
// - A second lead, b, who has invited c as a tutor. That invitation has no sender.
// - "Unit circle" again with two spaces, and a report on Trig derivatives for each of the pair.
import server/scenarios
import ./account { signed_in }
import ./invitations { accepts, invite, listed }
import ./main { play_with_files }
import ./people { id_of }

with scenarios

const saved_files = embed "earlier_data/"
const code_of_c = "07223884cc9d947adcaecdf8665c35an"

fn play_on_earlier_data(scene: fn()) {
  paths = saved_files.map(((name, _)) => "data/{name}")
  var files = List<(Str, [u8])>()
  for i, (_, bytes) in saved_files { files.push((paths[i], bytes)) }
  play_with_files(files, () => {
    // Every scene gives its calls the same idempotency keys, and the saved ones last a day.
    scenarios.wait(25h)
    scene()
  })
}

test "an invitation with no known sender is left alone, unless it's sent again" {
  is_sent_again = each(false, true)
  play_on_earlier_data(() => {
    lead = signed_in("lead")
    code = if is_sent_again { invite(signed_in("b"), "c") } else { code_of_c }
    withdrawn = lead.send(Server.people.set_disabled(id_of(lead, "b"), true))
    if is_sent_again {
      expect withdrawn == ["c@example.com"] and listed(lead) == ["lead", "b"] and not accepts(code)
    } else {
      expect withdrawn.is_empty() and listed(lead) == ["lead", "b", "c"] and accepts(code)
    }
  })
}
