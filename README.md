# Mold shot life register

An HTTP service on Postgres that tracks mold wear, reconciles each press run's parts, and refuses runs past a maintenance limit without a toolroom release. SPEC.md has the brief, and NOTES.md the rules.
