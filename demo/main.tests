import system { FakeLog, FakeStdout }

test "the catalog follows the curator's morning" {
  var stdout = FakeStdout.new()
  code = with Console = edit stdout, Log = FakeLog.new() { main() }
  expect code == 0
  expect stdout.out.utf8_lossy() == """
    A curator uploads two scans at once, in 500 pieces each.
      catalog: created inbox/scan1.jpg
      catalog: created inbox/scan2.jpg
      catalog: modified inbox/scan1.jpg
      catalog: modified inbox/scan2.jpg
    She files one, and throws the other away.
      catalog: renamed inbox/scan1.jpg to greek/amphora.jpg
      catalog: deleted inbox/scan2.jpg
    She drops in 200 more while the catalog is busy.
      catalog: created inbox/dig0.jpg
      catalog: created inbox/dig1.jpg
      catalog: created inbox/dig2.jpg
      catalog: created inbox/dig3.jpg
      catalog: created inbox/dig4.jpg
      catalog: missed some changes, and rescanned 201 photographs
    She makes a folder for the amphora, renames it, and retouches the photograph.
      catalog: created greek/pots
      catalog: renamed greek/amphora.jpg to greek/pots/amphora.jpg
      catalog: renamed greek/pots to greek/vases
      catalog: modified greek/vases/amphora.jpg

    """
}
