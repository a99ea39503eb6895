import system { FakeLog, FakeStdout }

test "the demo prints the site's histogram and its bounds" {
  var stdout = FakeStdout.new()
  code = with Console = edit stdout, Log = FakeLog.new() { main() }
  expect code == 0
  expect stdout.out.utf8_lossy() == """
    10800 s in 12 buckets of 4.0 dB
     60.0 dB    90 s  ##
     64.0 dB  1790 s  ####################################
     68.0 dB  1620 s  #################################
     72.0 dB   410 s  #########
     76.0 dB   940 s  ###################
     80.0 dB  1320 s  ###########################
     84.0 dB   780 s  ################
     88.0 dB   390 s  ########
     92.0 dB  1130 s  #######################
     96.0 dB  1750 s  ###################################
    100.0 dB   550 s  ###########
    104.0 dB    30 s  #
    Percentile 50: 80.0 to 84.0 dB
    Percentile 90: 96.0 to 100.0 dB
    At or above 96.0 dB: 2330 to 2330 s
    At or above 99.0 dB: 580 to 2330 s

    """
}
