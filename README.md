# Cable car opening authority

An HTTP service that authorizes cable car stations to open. SPEC.md describes it.
