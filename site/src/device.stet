// Finds a GPU, and finds another if the browser takes it away.
import gpu
import ./play

// It's none until the browser has answered, and again just after a loss.
pub var has_gpu: Bool? = none
pub var gpus_lost = 0

// A browser may take its GPU away, as after a long sleep, and then have none for a while.
task find_gpu {
  loop {
    @has_gpu = await gpu.start()
    if @has_gpu == true {
      await gpu.lost()

      // No moves are taken without a GPU, not even a release, so the hand lets go now.
      play.send(:leave)
      @has_gpu = none
      @gpus_lost += 1
    }

    await sleep(2s)
  }
}
