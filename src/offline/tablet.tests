// A tablet that keeps its duties in README.md, whatever becomes of its uploads and downloads.
import error
import ../drawing { Id }
import ../scenes
import ../uploads { Upload }
import ./comparison { expect_same }
import ./picture { Loss, Picture }
import ./service { Download, Queued, Sent, Service, Who }

pub data ModelTablet {
  who: Who,
  name: Id,
  picture: Picture = Picture {},
  shown: Download = Download {},
  queue: List<Queued> = [],
  sent: List<Sent> = [],
  answered: Int = 0,
  on_its_way: Download? = none,
  has_dropped: Bool = false,
}

fn ModelTablet.number_queue(edit self) {
  for batch in (copy @queue).chunks_by(queued => queued.basis) {
    changes = batch.map(queued => queued.change)
    upload = Upload {
      tablet: @name,
      number: @sent.size + 1,
      seen: batch[0].basis.revision,
      seal: batch[0].basis.seal,
      edits: changes,
    }

    @sent.push(Sent { upload, edits: copy batch })
  }

  @queue.clear()
}

// Sends each upload that has had no response, and stops at a loss.
pub fn ModelTablet.upload(edit self, edit service: Service, loss: Loss?) {
  @number_queue()
  while @answered < @sent.size and loss is not some(:request) {
    service.receive(@who, @sent[@answered]) catch e {
      if e.code == "unknown_revision" or e.code == "out_of_order" {
        expect service.was_restored
        @start_afresh(edit service)
        break
      }

      // An edit can depend on one that was dropped, and then has to go too.
      expect @has_dropped and e.code == "unknown_id"
      at_fault = error.field_of(e).trim_prefix("edits[").trim_suffix("]").to_int()
        else panic("it names an edit")
      @drop([at_fault])
      continue
    }

    if loss is some(:reply) { break }
    @answered += 1
  }

  expect_same(service.state, service.shared)
}

// Its next new upload is refused, whatever the reason, so the service saves nothing of it.
pub fn ModelTablet.be_refused(edit self, service: Service, drops: [Bool; 3]) {
  @number_queue()
  if @sent.get(@answered) is some(next) and service.holds(next.upload) { @answered += 1 }
  count = @sent.get(@answered)?.edits.size else return
  @drop(List.filled_by(count, i => i).filter(i => drops[i % 3]))
}

// Drops these edits of the refused upload, and numbers what's left afresh.
fn ModelTablet.drop(edit self, dropped: [Int]) {
  unsaved = @sent.split_off(@answered).flat_map(sent => sent.edits)
  @queue = scenes.still_to_send(unsaved.map(queued => queued.change), dropped).map(i => unsaved[i])
  @has_dropped = true
  @number_queue()
  @show(@shown)
}

// What it does once it finds that a backup was put back.
fn ModelTablet.start_afresh(edit self, edit service: Service) {
  for sent in @sent {
    service.receive(@who, sent) catch _ { break }
  }

  // The service may hold other edits under the old name's numbers, so README.md asks for a name
  // that's never been used. Each restore adds a hyphen, which no tablet's first name has.
  self = ModelTablet { who: @who, name: "{@name}-", on_its_way: @on_its_way }
  @show(service.fetch(@who))
}

// Lays over the download all of the tablet's work that isn't in it.
pub fn ModelTablet.show(edit self, download: Download) {
  if download.basis.revision < @shown.basis.revision { return }
  @picture = download.picture
  @shown = download
  for sent in @sent {
    if sent.upload.number <= (download.last_uploads.get(@name) else 0) { continue }
    for queued in sent.edits { @picture.apply(queued.effect) }
  }

  for queued in @queue { @picture.apply(queued.effect) }
}
