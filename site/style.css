@import "stet/look";

/* What the lessons share. The order matters, since later sheets override earlier ones. */
@import "./styles/page.css";
@import "./styles/stage.css";
@import "./styles/lesson.css";
@import "./styles/passes.css";

/* Each lesson's own. None relies on another's. */
@import "./styles/explore.css";
@import "./styles/predict.css";
@import "./styles/agree.css";
@import "./styles/spot.css";

/* Tablets and phones. */
@import "./styles/narrow.css";

@palette { color: #2b8fc4; gray: cool }
