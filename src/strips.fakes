// Lets a test see how many strips a picture was given.
pub fn count_of(picture: Strips) -> Size { picture.strips.size }
