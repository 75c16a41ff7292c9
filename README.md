# Moderation second opinion queue

A TCP queue that hands each reported post to different reviewers until their verdicts settle it, while limiting each person's exposure to distressing categories.
