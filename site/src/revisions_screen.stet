// Every revision that has been published, with the newest first.
import ../../src/revisions
import ./frame { Shell }

view RevisionsScreen() at "/revisions" in Shell {
  live history = await Server.revisions.history()

  <title>"Revisions"</title>
  <h1>"Revisions"</h1>
  if @history.is_empty() { <p class="empty">"No layout has been published yet"</p> }
  for heading in @history { <h2>"Revision {heading.number}"</h2> }
}
