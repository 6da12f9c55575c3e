import ./name { Name }

// Why a request is refused. A case's name is the word that follows ERR in the reply.
pub type Refusal =
  | unknown_box      // No box has that name.
  | exists           // A box already has that name.
  | has_left         // A box of that name has left, and the request doesn't say that it knows that.
  | changed          // The box has changed since the version that the request names.
  | no_mark          // No mark is free, and no small set of lids to repaint was found.
  | no_proposal      // The carrier wasn't given a proposal under this id.
  | outdated         // Something has changed that the proposal depended on.
  | id_reused        // The carrier has used this id for a different request.
  | quota            // The carrier has made as many requests as are kept for one.
  | long_stop        // A stop lasts so long that its times may have been swapped.
  | not_due          // The lid isn't waiting to be painted.
  | unpainted(Name)  // The lid of this box has to be painted first.
