import ./tune_shorthand

fn timed(shorthand: Str) -> List<(Int, Int)> {
  timings_of(melody.of(tune_shorthand.events(shorthand)).figures)
    .map(timing => (timing.ms, timing.gap_ms))
}

test timed {
  "-:50 A4:100 -:20 B4:200 -:500"            => [(120, 20), (200, 0)]
  "A4:100 D5:30 B4:200 A4:30"                => [(100, 0), (230, 0)]
  "A4:100 -:100 D5:30 -:35 B4:200"           => [(265, 165), (200, 0)]
  "B4:160 D5:30 B4:70 A4:30 B4:70 -:5 A4:70" => [(365, 5), (70, 0)]
}

fn slurred(times: [Int]) -> List<Timing> { times.map(ms => Timing { ms, gap_ms: 0 }) }

fn quaver_of(tune_type: TuneType, times: [Int]) -> Int { find_quaver(slurred(times), tune_type) }

test quaver_of {
  :jig, [300, 100, 120]                => 120
  :slip_jig, [300, 100, 120, 140]      => 120
  :hornpipe, [210, 110, 210, 110, 210] => 160
  :reel, [140, 125, 300]               => 133
  :reel, [135]                         => 135
  :jig, [45]                           => 50
  :reel, [40, 50]                      => 50
  :reel, [1500, 1500]                  => 1500
  :reel, [2005]                        => 2000
}

test beats_a_minute {
  :reel, 133  => 113
  :reel, 2000 => 8
  :jig, 320   => 63
  :jig, 150   => 133
}

fn length_at_100(ms: Size, gap_ms: Size) -> (Int, Int) {
  length = Timing { ms, gap_ms }.length(100)
  (length.sounding, length.resting)
}

test length_at_100 {
  15, 0    => (1, 0)
  145, 0   => (1, 0)
  150, 0   => (2, 0)
  250, 95  => (3, 0)
  250, 100 => (2, 1)
  340, 300 => (1, 2)
}

fn triplet_at_150(tune_type: TuneType, place: Int, times: [Int]) -> Bool {
  is_triplet(slurred(times), place, tune_type, 150)
}

test triplet_at_150 {
  :reel, 0, [115, 115, 115]     => true
  :reel, 0, [115, 115, 120]     => false
  :reel, 0, [100, 100]          => false
  :reel, 1, [100, 100, 100]     => false
  :reel, 2, [100, 100, 100]     => true
  :reel, 3, [100, 100, 100]     => false
  :reel, 0, [110, 100, 100, 90] => true
  :jig, 0, [110, 100, 100, 105] => false
  :jig, 0, [110, 100, 100, 110] => true
  :jig, 1, [110, 100, 100, 90]  => true
  :jig, 2, [100, 100, 100]      => false
}

test "a jig's triplet doesn't give way to one that would start on the third quaver" {
  expect triplet_at_150(:jig, 0, [225, 60, 60, 60])
}
