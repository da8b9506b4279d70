// The mount that the tower's owner has agreed for a newcomer. With none, this draws nothing.
import ../rules/judge { Judge }
import ../wording

// The children go beside the mount.
pub view AgreedMount(judge: Judge, children: view() = view() {}) {
  mount = judge.antenna.agreed else return
  verdict = judge.verdict(mount)

  <div class="agreed">
    <strong>"Agreed: {wording.place(mount)}"</strong>
    children()
    if verdict != :workable {
      <p class="unusable">"It wouldn't work there now: {verdict.label.lower_ascii()}."</p>
    }
  </div>
}
