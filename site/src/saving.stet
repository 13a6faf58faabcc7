// Saves a take's sound. A worker makes it, so the page stays playable.
import worker
import widgets/toasts
import ./mixdown { Mixdown }
import ./takes { Take }

pub var percent = 0

pub action save(chosen: Take) {
  skip if running

  @percent = 0
  var maker = await worker.keep(() => Mixdown(chosen))
    else return toasts.show("The sound couldn't be made. Check the connection.", kind: :warning)

  while @percent < 100 { @percent = await maker.run((edit it) => it.advance()) }
  match await maker.run((edit it) => it.file()) {
    some(bytes) => Files.download(Files.from_bytes("coast-take.wav", "audio/wav", bytes))
    none => toasts.show("This take is silent, so there's no sound to save.", kind: :warning)
  }
}

pub live is_saving = save.running

pub fn cancel() { save.stop() }
