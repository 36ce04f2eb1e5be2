# icache

Predicts instruction cache misses for Lark, an invented processor. SPEC.md describes the job.
