# lanczos
Shrinks finely engraved scans to thumbnails, with a Lanczos filter in linear light.
