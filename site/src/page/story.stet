// What has happened to the unit that's being followed.
import ../keeper/follower { Chapter }

pub view Story(chapters: [Chapter]) {
  <section class="ringed">
    <h2>"The unit in the ring"</h2>
    <div class="story-box">
      if chapters.is_empty() {
        <p class="muted">"Feed the fish, or pick a speck with Follow."</p>
      }
      <ol class="story">
        for i, chapter in chapters key i {
          <li class="form-{chapter.form?.name else "gone"}">
            <span>{chapter.text}</span>
            <time class="muted">"{chapter.second / 60}:{(chapter.second % 60).zero_pad(2)}"</time>
          </li>
        }
      </ol>
    </div>
  </section>
}
