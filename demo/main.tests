import system { FakeLog, FakeStdout }

test "the spelling is fixed, and the link, the escapes and the wrapping are kept" {
  var stdout = FakeStdout.new()
  code = with Console = edit stdout, Log = FakeLog.new() { main() }
  expect code == 0
  expect stdout.out.utf8_lossy() == """
    The view:
    Teh café
    We recieve fish & chips alot, and our cat love it.

    The page, after 4 edits:
    <h1>The caf&eacute;</h1>
    <p>We <a href="/recieve">receive</a> fish &amp; chips
       <b>a lot</b>, and our <i>cats</i> love it.</p>

    Refused at </h1>: it changes text that's locked

    With the changes that can be made:
    <h1>The caf&eacute;</h1>
    <p>We <a href="/recieve">receive</a> fish &amp; chips
       <b>a lot</b>, and our <i>cats</i> love it.</p>
    Left out at byte 9 of the view: it changes text that's locked

    With a checker's fixes:
    <h1>The caf&eacute;</h1>
    <p>We <a href="/recieve">recieve</a> fish &amp; chips
       <b>alot</b>, and our <i>cat</i> love it.</p>
    Left out at byte 0 of the view: it overlaps an earlier fix

    """
}
