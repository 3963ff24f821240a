// Why a cut that isn't turned is just the model's picture.

part of cut

pub proof fn unturned_is_model(job: Job, source: [List<u8>], layout: Layout, picture: Image) {
  require job.turn == :unturned, job.gives(source, layout, picture)
  claim job.columns() returns _ and job.rows() returns _
  claim picture.pixels == model.picture(source, layout, job.columns(), job.rows())

  turn.unturned_is_same(
    model.picture(source, layout, job.columns(), job.rows()),
    job.target(),
    layout,
  )
}
